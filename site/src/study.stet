// A study is one pose, together with the strokes that made it.
import json { Json }
import ./aim { Grip, aimed_bend }
import ./anatomy { Limb, Part, limbs }
import ./balance { counterpoise }
import ./curve { Curve }
import ./footing { nearest_bend, place_of, rests_on_both }
import ./leeway { Leeway }
import ./line { Line }
import ./pose { Facing, Pose, Stance }
import ./stride { stand_on_both }
import ./support { is_out_of_beam }
import ./weight { weigh }

// What decides where a part goes. Each part has just one master.
pub table Master | label: Str {
  support        | "holds her up"
  second         | "holds her up too"
  line           | "follows the line"
  stroke         | "follows your stroke"
  balance        | "balances her"
  partner        | "goes with the far one"
}

// `directed` has the limbs that strokes control, with the most recent one last. `is_together`
// is the switch for the pair that she doesn't stand on.
pub type Study {
  pub readonly line: Line,
  pub readonly pose: Pose,
  pub readonly directed: List<Limb> = [],
  pub readonly is_together: Bool = false,
}
  claim @pose.stance == @line.stance
  claim not @directed.has(@line.stance.first)
  // While the switch is on, the two limbs have the same angles, and no stroke has either one.
  claim if @is_together {
    @pose.is_joined()
      and not @directed.has(@line.stance.partner())
      and not @directed.has(@line.stance.lead)
  }

// Earlier pages let the far limb of a joined pair have a stroke. This reads what they saved, and
// unlike a new version, it lets a tab that still has one of them read what's saved now.
pub type SavedStudy { line: Line, pose: Pose, directed: List<Limb> = [], is_together: Bool = false }
  // These are tested whenever a saved pose is read.
  claim @pose.stance == @line.stance
  claim not @directed.has(@line.stance.first)
  claim if @is_together {
    @pose.is_joined() and not @directed.has(@line.stance.partner())
  }

pub SavedStudy is Json

pub Study is StandIn {
  As = SavedStudy

  fn stand_in(self) -> SavedStudy {
    SavedStudy { line: @line, pose: @pose, directed: @directed, is_together: @is_together }
  }

  // A pair on one stroke keeps its angles, but only the far limb keeps the stroke.
  fn from_stand_in(take saved: SavedStudy) -> Study? {
    is_together = saved.is_together and not saved.directed.has(saved.line.stance.lead)
    Study { line: saved.line, pose: saved.pose, directed: saved.directed, is_together }
  }
}

// She accepts this much more misfit, if facing the other way lets her keep her balance.
const wobble_penalty = 250.0

// She faces whichever way suits the line better, and to the right if there's nothing in it.
pub fn Study.new(line: Line, is_together: Bool = false) -> Study {
  claim identical(result.line, line) and result.directed.is_empty()
  claim rests_on_both(result.pose) and result.is_together == is_together

  (right, right_cost) = attempt(line, :right, is_together)
  (left, left_cost) = attempt(line, :left, is_together)
  if left_cost + 1.0 < right_cost { left } else { right }
}

fn attempt(line: Line, facing: Facing, is_together: Bool) -> (Study, F64) {
  claim identical(result.0.line, line) and result.0.directed.is_empty()
  claim rests_on_both(result.0.pose) and result.0.is_together == is_together

  (pose, misfit) = line.fit(facing)
  var study = Study { line, pose: joined_if(is_together, pose), is_together }
  study.rebalance()
  (study, if study.is_balanced() { misfit } else { misfit + wobble_penalty })
}

fn joined_if(is_together: Bool, given: Pose) -> Pose {
  var pose = given
  if is_together { pose.join_pair() }
  pose
}

pub fn Study.is_balanced(self) -> Bool { weigh(@pose).is_balanced() }

pub fn Study.master(self, limb: Limb) -> Master {
  claim (result == :stroke) == @directed.has(limb)

  // The page places her second support, until a stroke does.
  claim (result == :second) == (@line.stance.second == limb and not @directed.has(limb))

  claim (result == :partner) == (@is_together and limb == @line.stance.partner())

  // It may only wave a limb that isn't holding her up, or following a line, a stroke or a limb.
  claim (result == :balance)
    == not (limb == @line.stance.first
      or @line.stance.second == limb
      or (@line.has_lead and limb == @line.stance.lead)
      or (@is_together and limb == @line.stance.partner())
      or @directed.has(limb))

  if limb == @line.stance.first { return :support }
  if @directed.has(limb) { return :stroke }
  if @line.stance.second == limb { return :second }
  if @is_together and limb == @line.stance.partner() { return :partner }
  if @line.runs_through(limb) { :line } else { :balance }
}

pub fn Study.leeway(self) -> Leeway {
  Leeway { free: limbs.filter(limb => @master(limb) == :balance), is_together: @is_together }
}

// The limb whose angles this one takes, which is itself unless it goes with the far one.
pub fn Study.takes_angles_from(self, limb: Limb) -> Limb {
  if @master(limb) == :partner { @line.stance.lead } else { limb }
}

// However a pose came about, the only stroke that a limb takes its angles from is its own.
pub proof fn no_stroke_holds_two_limbs(study: Study, limb: Limb) {
  claim if study.master(study.takes_angles_from(limb)) == :stroke {
    study.takes_angles_from(limb) == limb
  }
}

// Nothing has changed but these limbs, and the limbs that the page is using to balance her. Those
// include a second support that no stroke has placed, and both of a pair that balances her.
pub spec fn leaves_all_but(changed: [Limb], before: Study, after: Study) -> Bool {
  identical(after.line, before.line)
    and after.pose.facing == before.pose.facing
    and holds_still(:spine, before, after)
    and every other: Limb {
      changed.has(other)
        or (after.master(other) == before.master(other)
          and (is_left_to_page(other, before) or holds_still(other, before, after)))
    }
}

spec fn is_left_to_page(limb: Limb, study: Study) -> Bool {
  study.master(study.takes_angles_from(limb)) is :balance | :second
}

spec fn holds_still(part: Part, before: Study, after: Study) -> Bool {
  identical(after.pose.bend(part), before.pose.bend(part))
}

// A stroke on the far limb of a pair that's together would move two limbs.
pub fn Study.can_direct(self, limb: Limb) -> Bool {
  limb != @line.stance.first and not (@is_together and limb == @line.stance.lead)
}

// A directing stroke controls exactly one limb. So it takes a partner away from the far limb.
pub fn Study.direct(edit self, grip: Grip, stroke: Curve) {
  require @can_direct(grip.limb)
  claim @master(grip.limb) == :stroke
  claim @is_together == (old @is_together and grip.limb != @line.stance.partner())
  claim leaves_all_but([grip.limb], old self, self)
  claim if rests_on_both(old @pose) { rests_on_both(@pose) }

  // Balancing doesn't take back any of what the stroke asked for.
  claim @pose.bend(grip.limb) == aimed_bend(old @pose, grip, stroke)

  bend = aimed_bend(@pose, grip, stroke)
  @pose.set_bend(grip.limb, bend)
  prove if rests_on_both(old @pose) { rests_on_both(@pose) }
  if grip.limb == @line.stance.partner() { @is_together = false }
  @directed.retain(limb => limb != grip.limb)
  @directed.push(grip.limb)
  @rebalance()
}

// Forgets a limb's stroke, so that it goes back to following the line or to balancing her.
pub fn Study.release(edit self, limb: Limb) {
  claim @master(limb) != :stroke and @is_together == old @is_together
  claim leaves_all_but([limb], old self, self)
  claim if not old @directed.has(limb) { identical(self, old self) }
  claim if rests_on_both(old @pose) { rests_on_both(@pose) }

  if not @directed.has(limb) { return }
  @directed.retain(other => other != limb)
  if @line.runs_through(limb) {
    (fitted, _) = @line.fit(@pose.facing)
    @pose.set_bend(limb, fitted.bend(limb))
  }

  @rebalance()
}

// Both limbs forget their strokes to be joined, and the near one balances her once it's let go.
pub fn Study.with_together(self, is_together: Bool) -> Study {
  spec lead = @line.stance.lead
  spec partner = @line.stance.partner()
  claim result.is_together == is_together
  claim leaves_all_but([lead, partner], self, result)
  claim if is_together and @directed.has(lead) {
    result.master(lead) == if @line.has_lead { Master.line } else { Master.balance }
  } else {
    leaves_all_but([partner], self, result)
  }

  claim if rests_on_both(@pose) { rests_on_both(result.pose) }

  // Whatever has which master, this never moves her spine or her first support.
  claim holds_still(:spine, self, result) and holds_still(@line.stance.first, self, result)

  var freed = copy self
  if is_together { freed.release(@line.stance.lead) }
  var study = Study {
    line: @line,
    pose: joined_if(is_together, freed.pose),
    directed: freed.directed.filter(limb => not (is_together and limb == @line.stance.partner())),
    is_together,
  }

  study.rebalance()
  study
}

// This fits her afresh, so it forgets her directing strokes.
pub fn Study.turned_around(self) -> Study {
  claim identical(result.line, @line) and result.directed.is_empty()
  claim rests_on_both(result.pose) and result.is_together == @is_together

  attempt(@line, @pose.facing.opposite(), @is_together).0
}

// Going between her feet and her hands fits her afresh too. Going between one and both only takes
// the near limb from its master.
pub fn Study.standing_on(self, stance: Stance) -> Study {
  claim result.pose.stance == stance and rests_on_both(result.pose)
  claim if stance.first != @line.stance.first { result.directed.is_empty() }
  claim result.is_together == (@is_together and stance.first == @line.stance.first)
  claim if stance.first == @line.stance.first {
    identical(result.line, Line { ..@line, stance })
      and result.pose.facing == @pose.facing
      and holds_still(:spine, self, result)
      and every limb: Limb {
        if stance.second == limb or @line.stance.second == limb {
          result.master(limb) != :stroke
        } else {
          result.master(limb) == @master(limb)
            and (@master(@takes_angles_from(limb)) == :balance or holds_still(limb, self, result))
        }
      }
  }

  if stance.first != @line.stance.first { return Study(Line(@line.curve, stance)) }
  var study = Study {
    line: Line { ..@line, stance },
    pose: @pose.standing_on(stance),
    directed: @directed.filter(limb => limb != stance.second and limb != @line.stance.second),
    is_together: @is_together,
  }

  study.rebalance()
  study
}

// Tilts the line away from her fall until she has 3 cm to spare, or failing that, until she's just
// balanced. A directed limb keeps its bend, and goes along with her, but a second support stays as
// near to its place as it can.
pub fn Study.steadied(self) -> Study? {
  claim if result is some(study) { study.is_balanced() and study.directed == @directed }
  claim if result is some(study) { is_out_of_beam(study.pose) and rests_on_both(study.pose) }
  claim if result is some(study) { study.is_together == @is_together }

  // She's only given up on if no tilt of 2°, 4° and so on up to 90° would do.
  claim if result is none {
    every step in 1..=45 { not @leaning_back(2 * step).can_be_held() }
  }

  var barely: Study? = none
  for step in 1..=45 {
    invariant match barely {
      some(held) => held.can_be_held()
        and held.directed == @directed
        and held.is_together == @is_together
        and rests_on_both(held.pose)
      none => every tried in 1..step { not @leaning_back(2 * tried).can_be_held() }
    }

    study = @leaning_back(2 * step)
    if not study.can_be_held() { continue }
    if weigh(study.pose).margin() >= 3.0 { return study }
    if barely is none { barely = study }
  }

  barely
}

fn Study.leaning_back(self, degrees: Int) -> Study {
  claim result.directed == @directed and rests_on_both(result.pose)
  claim result.is_together == @is_together

  @refitted(@line.tilted(F64(degrees) * weigh(@pose).overhang().sign()))
}

fn Study.can_be_held(self) -> Bool { @is_balanced() and is_out_of_beam(@pose) }

fn Study.refitted(self, take line: Line) -> Study {
  proved require line.stance == @line.stance
  claim result.directed == @directed and rests_on_both(result.pose)
  claim result.is_together == @is_together

  var pose = line.fit(@pose.facing).0
  for limb in @directed {
    invariant pose.stance == line.stance

    pose.set_bend(limb, @pose.bend(limb))
  }

  if line.stance.second is some(second) and @directed.has(second) {
    pose.set_bend(second, nearest_bend(pose, second, place_of(@pose, second)))
  }

  var study = Study { ..self, line, pose: joined_if(@is_together, pose) }
  study.rebalance()
  study
}

fn Study.rebalance(edit self) {
  claim identical(@line, old @line) and identical(@directed, old @directed)
  claim @is_together == old @is_together
  claim @pose.facing == old @pose.facing and holds_still(:spine, old self, self)
  claim every limb: Limb {
    is_left_to_page(limb, self) or holds_still(limb, old self, self)
  }

  claim if rests_on_both(old @pose) or (any limb: Limb { @master(limb) == :second }) {
    rests_on_both(@pose)
  }

  leeway = @leeway()
  if @line.stance.second is some(second) and not @directed.has(second) {
    stand_on_both(edit @pose, second, leeway)
  } else {
    counterpoise(edit @pose, leeway)
  }
}
