// What a study's edits promise. These are only for claims, and never run.
part of study

// However a pose came about, the only stroke that a limb takes its angles from is its own.
pub proof fn no_stroke_holds_two_limbs(study: Study, limb: Limb) {
  claim if study.master(study.takes_angles_from(limb)) == :stroke {
    study.takes_angles_from(limb) == limb
  }
}

// Nothing has changed but these limbs, and the limbs that the page is using to balance her. Those
// include a second support that no stroke has placed, and both of a pair that balances her.
pub spec fn leaves_all_but(changed: [Limb], before: Study, after: Study) -> Bool {
  identical(after.line, before.line)
    and after.pose.facing == before.pose.facing
    and holds_still(:spine, before, after)
    and every other: Limb {
      changed.has(other)
        or (after.master(other) == before.master(other)
          and (is_left_to_page(other, before) or holds_still(other, before, after)))
    }
}

spec fn is_left_to_page(limb: Limb, study: Study) -> Bool {
  study.master(study.takes_angles_from(limb)) is :balance | :second
}

spec fn holds_still(part: Part, before: Study, after: Study) -> Bool {
  identical(after.pose.bend(part), before.pose.bend(part))
}
