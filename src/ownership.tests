const ann = 0
const bob = 1

fn saved_by_ann_at(position: Position) -> Ownership {
  var ownership = Ownership()
  ownership.grant(ann)
  expect ownership.save(ann, Progress { epoch: 1, position })
  ownership
}

test "releasing saves the last position and frees the partition" {
  var ownership = saved_by_ann_at(5)
  expect ownership.save(ann, Progress { epoch: 1, position: 8, is_released: true })
  expect ownership == Ownership { owner: none, last_owner: ann, epoch: 1, saved: 8, endings: [8] }
}

test "a former owner is refused, even before there's a new one" {
  var ownership = saved_by_ann_at(5)
  ownership.revoke()
  expect not ownership.save(ann, Progress { epoch: 1, position: 9 })
  ownership.grant(bob)
  expect not ownership.save(ann, Progress { epoch: each(1, 2), position: 9, is_released: true })
  expect ownership == Ownership { owner: bob, last_owner: bob, epoch: 2, saved: 5, endings: [5] }
}

test "an owner that got the partition back is refused under its old epoch" {
  var ownership = saved_by_ann_at(5)
  ownership.revoke()
  ownership.grant(ann)
  expect not ownership.save(ann, Progress { epoch: 1, position: 9 })
  expect ownership.saved == 5
}
