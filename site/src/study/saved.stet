// How a study is saved, and how older saves are read.
part of study

// Earlier pages let the far limb of a joined pair have a stroke. This reads what they saved, and
// unlike a new version, it lets a tab that still has one of them read what's saved now.
pub type SavedStudy { line: Line, pose: Pose, directed: List<Limb> = [], is_together: Bool = false }
  // These are tested whenever a saved pose is read.
  claim @pose.stance == @line.stance
  claim not @directed.has(@line.stance.first)
  claim if @is_together {
    @pose.is_joined() and not @directed.has(@line.stance.partner())
  }

pub SavedStudy is Json

pub Study is StandIn {
  As = SavedStudy

  fn stand_in(self) -> SavedStudy {
    SavedStudy { line: @line, pose: @pose, directed: @directed, is_together: @is_together }
  }

  // A pair on one stroke keeps its angles, but only the far limb keeps the stroke.
  fn from_stand_in(take saved: SavedStudy) -> Study? {
    is_together = saved.is_together and not saved.directed.has(saved.line.stance.lead)
    Study { line: saved.line, pose: saved.pose, directed: saved.directed, is_together }
  }
}
