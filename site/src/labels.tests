import ./pose_helpers { AnyPose }
import ./samples { sample_sheet }
import ./shares { shares }

test "the Bridge's labels are under the middles of her foot and her hand" {
  [foot, hand] =
    share_labels(shares(sample_sheet().entries[3].study.pose), 18.0) else panic("not two")
  expect (foot.text, hand.text) == ("33%", "67%")
  expect foot.x.is_near(-6.15, 0.01) and hand.x.is_near(101.8, 0.5)
}

test "in any pose, the labels keep apart, in the order of their supports" (generated: AnyPose) {
  pose = generated.pose()
  (borne, labels) =
    (shares(pose).sorted_by(each => each.contact.middle()), share_labels(shares(pose), 18.0))
  expect labels.map(each => each.text) == borne.map(each => "{each.percent}%")
  [left, right] = labels else return
  expect left.x + left.width / 2.0 <= right.x - right.width / 2.0 + 1e-9
  expect (left.x + right.x).is_near(borne.sum(each => each.contact.middle()), 1e-9)
}
