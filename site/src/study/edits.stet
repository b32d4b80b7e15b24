// Every way to make a study or to change one. Each ends by balancing her afresh.
part of study

// She accepts this much more misfit, if facing the other way lets her keep her balance.
const wobble_penalty = 250.0

// She faces whichever way suits the line better, and to the right if there's nothing in it.
pub fn Study.new(line: Line, is_together: Bool = false) -> Study {
  claim identical(result.line, line) and result.directed.is_empty()
  claim rests_on_both(result.pose) and result.is_together == is_together

  (right, right_cost) = attempt(line, :right, is_together)
  (left, left_cost) = attempt(line, :left, is_together)
  if left_cost + 1.0 < right_cost { left } else { right }
}

fn attempt(line: Line, facing: Facing, is_together: Bool) -> (Study, F64) {
  claim identical(result.0.line, line) and result.0.directed.is_empty()
  claim rests_on_both(result.0.pose) and result.0.is_together == is_together

  (pose, misfit) = line.fit(facing)
  var study = Study { line, pose: joined_if(is_together, pose), is_together }
  study.rebalance()
  (study, if study.is_balanced() { misfit } else { misfit + wobble_penalty })
}

fn joined_if(is_together: Bool, given: Pose) -> Pose {
  var pose = given
  if is_together { pose.join_pair() }
  pose
}

// A directing stroke controls exactly one limb. So it takes a partner away from the far limb.
pub fn Study.direct(edit self, grip: Grip, stroke: Curve) {
  require @can_direct(grip.limb)
  claim @master(grip.limb) == :stroke
  claim @is_together == (old @is_together and grip.limb != @line.stance.partner())
  claim leaves_all_but([grip.limb], old self, self)
  claim if rests_on_both(old @pose) { rests_on_both(@pose) }

  // Balancing doesn't take back any of what the stroke asked for.
  claim @pose.bend(grip.limb) == aimed_bend(old @pose, grip, stroke)

  bend = aimed_bend(@pose, grip, stroke)
  @pose.set_bend(grip.limb, bend)
  prove if rests_on_both(old @pose) { rests_on_both(@pose) }
  if grip.limb == @line.stance.partner() { @is_together = false }
  @directed.retain(limb => limb != grip.limb)
  @directed.push(grip.limb)
  @rebalance()
}

// Forgets a limb's stroke, so that it goes back to following the line or to balancing her.
pub fn Study.release(edit self, limb: Limb) {
  claim @master(limb) != :stroke and @is_together == old @is_together
  claim leaves_all_but([limb], old self, self)
  claim if not old @directed.has(limb) { identical(self, old self) }
  claim if rests_on_both(old @pose) { rests_on_both(@pose) }

  if not @directed.has(limb) { return }
  @directed.retain(other => other != limb)
  if @line.runs_through(limb) {
    (fitted, _) = @line.fit(@pose.facing)
    @pose.set_bend(limb, fitted.bend(limb))
  }

  @rebalance()
}

// Both limbs forget their strokes to be joined, and the near one balances her once it's let go.
pub fn Study.with_together(self, is_together: Bool) -> Study {
  spec lead = @line.stance.lead
  spec partner = @line.stance.partner()
  claim result.is_together == is_together
  claim leaves_all_but([lead, partner], self, result)
  claim if is_together and @directed.has(lead) {
    result.master(lead) == if @line.has_lead { Master.line } else { Master.balance }
  } else {
    leaves_all_but([partner], self, result)
  }

  claim if rests_on_both(@pose) { rests_on_both(result.pose) }

  // Whatever has which master, this never moves her spine or her first support.
  claim holds_still(:spine, self, result) and holds_still(@line.stance.first, self, result)

  var freed = copy self
  if is_together { freed.release(@line.stance.lead) }
  var study = Study {
    line: @line,
    pose: joined_if(is_together, freed.pose),
    directed: freed.directed.filter(limb => not (is_together and limb == @line.stance.partner())),
    is_together,
  }

  study.rebalance()
  study
}

// This fits her afresh, so it forgets her directing strokes.
pub fn Study.turned_around(self) -> Study {
  claim identical(result.line, @line) and result.directed.is_empty()
  claim rests_on_both(result.pose) and result.is_together == @is_together

  attempt(@line, @pose.facing.opposite(), @is_together).0
}

// Going between her feet and her hands fits her afresh too. Going between one and both only takes
// the near limb from its master.
pub fn Study.standing_on(self, stance: Stance) -> Study {
  claim result.pose.stance == stance and rests_on_both(result.pose)
  claim if stance.first != @line.stance.first { result.directed.is_empty() }
  claim result.is_together == (@is_together and stance.first == @line.stance.first)
  claim if stance.first == @line.stance.first {
    identical(result.line, Line { ..@line, stance })
      and result.pose.facing == @pose.facing
      and holds_still(:spine, self, result)
      and every limb: Limb {
        if stance.second == limb or @line.stance.second == limb {
          result.master(limb) != :stroke
        } else {
          result.master(limb) == @master(limb)
            and (@master(@takes_angles_from(limb)) == :balance or holds_still(limb, self, result))
        }
      }
  }

  if stance.first != @line.stance.first { return Study(Line(@line.curve, stance)) }
  var study = Study {
    line: Line { ..@line, stance },
    pose: @pose.standing_on(stance),
    directed: @directed.filter(limb => limb != stance.second and limb != @line.stance.second),
    is_together: @is_together,
  }

  study.rebalance()
  study
}

// Fits her to another line, facing as she does and with the strokes that she has. A directed limb
// keeps its bend, and goes along with her, but a second support stays as near to its place as it
// can.
pub fn Study.refitted(self, take line: Line) -> Study {
  proved require line.stance == @line.stance
  claim result.directed == @directed and rests_on_both(result.pose)
  claim result.is_together == @is_together

  var pose = line.fit(@pose.facing).0
  for limb in @directed {
    invariant pose.stance == line.stance

    pose.set_bend(limb, @pose.bend(limb))
  }

  if line.stance.second is some(second) and @directed.has(second) {
    pose.set_bend(second, nearest_bend(pose, second, place_of(@pose, second)))
  }

  var study = Study { ..self, line, pose: joined_if(@is_together, pose) }
  study.rebalance()
  study
}

fn Study.rebalance(edit self) {
  claim identical(@line, old @line) and identical(@directed, old @directed)
  claim @is_together == old @is_together
  claim @pose.facing == old @pose.facing and holds_still(:spine, old self, self)
  claim every limb: Limb {
    is_left_to_page(limb, self) or holds_still(limb, old self, self)
  }

  claim if rests_on_both(old @pose) or (any limb: Limb { @master(limb) == :second }) {
    rests_on_both(@pose)
  }

  leeway = @leeway()
  if @line.stance.second is some(second) and not @directed.has(second) {
    stand_on_both(edit @pose, second, leeway)
  } else {
    counterpoise(edit @pose, leeway)
  }
}
