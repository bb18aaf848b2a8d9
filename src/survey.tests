import ./samples { is_close, random_site }

fn expect_same(a: Class, b: Class) {
  match (a, b) {
    (:free(one), :free(other)) => {
      expect is_close(one.balance.safety_factor(), other.balance.safety_factor())
      expect is_close(one.shape.volume, other.shape.volume)
    }
    else => expect a == b
  }
}

test "six joint sets make fifteen pairs" (seed: u32) {
  quarry = random_site(seed, 6)
  expect pairs(quarry, quarry.benches[0]).size == 15
}

test "the order of the joint sets doesn't matter" (seed: u32) {
  quarry = random_site(seed, 6)
  (joints, face) = (quarry.joint_sets, quarry.benches[0])
  for pair in pairs(quarry, face) {
    expect_same(pair.class, classify(joints[pair.second], joints[pair.first], quarry, face))
  }
}

test "turning the whole quarry changes nothing" (seed: u32, degrees: u8) {
  quarry = random_site(seed, 6)
  var turned = copy quarry
  for edit joint in turned.joint_sets {
    joint.dip_direction = (joint.dip_direction + F64(degrees)).floor_mod(360.0)
  }

  edit face = turned.benches[0]
  face.dip_direction = (face.dip_direction + F64(degrees)).floor_mod(360.0)

  after = pairs(turned, turned.benches[0])
  for at, pair in pairs(quarry, quarry.benches[0]) { expect_same(pair.class, after[at].class) }
}

test "an open-ended pair is always analysed as a slab" (seed: u32) {
  quarry = random_site(seed, 6)
  face = Bench { ..quarry.benches[0], dip_direction: quarry.joint_sets[0].dip_direction }
  found = slabs(quarry, face)
  for pair in pairs(quarry, face) {
    if pair.class is :no_wedge(:open_ended) {
      expect found.any(each => each.joint == pair.first or each.joint == pair.second)
    }
  }
}
