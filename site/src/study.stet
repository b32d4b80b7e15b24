// A study is one pose, together with the strokes that made it.
part study/edits, study/promises, study/saved

import json { Json }
import ./aim { Grip, aimed_bend }
import ./anatomy { Limb, Part, limbs }
import ./balance { counterpoise }
import ./curve { Curve }
import ./footing { nearest_bend, place_of, rests_on_both }
import ./leeway { Leeway }
import ./line { Line }
import ./pose { Facing, Pose, Stance }
import ./stride { stand_on_both }
import ./weight { weigh }

// What decides where a part goes. Each part has just one master.
pub table Master | label: Str {
  support        | "holds her up"
  second         | "holds her up too"
  line           | "follows the line"
  stroke         | "follows your stroke"
  balance        | "balances her"
  partner        | "goes with the far one"
}

// `directed` has the limbs that strokes control, with the most recent one last. `is_together`
// is the switch for the pair that she doesn't stand on.
pub type Study {
  pub readonly line: Line,
  pub readonly pose: Pose,
  pub readonly directed: List<Limb> = [],
  pub readonly is_together: Bool = false,
}
  claim @pose.stance == @line.stance
  claim not @directed.has(@line.stance.first)
  // While the switch is on, the two limbs have the same angles, and no stroke has either one.
  claim if @is_together {
    @pose.is_joined()
      and not @directed.has(@line.stance.partner())
      and not @directed.has(@line.stance.lead)
  }

pub fn Study.is_balanced(self) -> Bool { weigh(@pose).is_balanced() }

pub fn Study.master(self, limb: Limb) -> Master {
  claim (result == :stroke) == @directed.has(limb)

  // The page places her second support, until a stroke does.
  claim (result == :second) == (@line.stance.second == limb and not @directed.has(limb))

  claim (result == :partner) == (@is_together and limb == @line.stance.partner())

  // It may only wave a limb that isn't holding her up, or following a line, a stroke or a limb.
  claim (result == :balance)
    == not (limb == @line.stance.first
      or @line.stance.second == limb
      or (@line.has_lead and limb == @line.stance.lead)
      or (@is_together and limb == @line.stance.partner())
      or @directed.has(limb))

  if limb == @line.stance.first { return :support }
  if @directed.has(limb) { return :stroke }
  if @line.stance.second == limb { return :second }
  if @is_together and limb == @line.stance.partner() { return :partner }
  if @line.runs_through(limb) { :line } else { :balance }
}

pub fn Study.leeway(self) -> Leeway {
  Leeway { free: limbs.filter(limb => @master(limb) == :balance), is_together: @is_together }
}

// The limb whose angles this one takes, which is itself unless it goes with the far one.
pub fn Study.takes_angles_from(self, limb: Limb) -> Limb {
  if @master(limb) == :partner { @line.stance.lead } else { limb }
}

// A stroke on the far limb of a pair that's together would move two limbs.
pub fn Study.can_direct(self, limb: Limb) -> Bool {
  limb != @line.stance.first and not (@is_together and limb == @line.stance.lead)
}
