// Works out what the site's joints do on one face: which wedges and slabs they free.
import ./balance { Block }
import ./free_block { FreeBlock }
import ./site { Bench, JointSet, Site }
import ./slab
import ./wedge { NoWedge, Wedge }

pub type Class = free(Wedge, FreeBlock) | no_wedge(NoWedge)

// `first` and `second` are positions in the site's joint sets.
pub data Pair { first: Int, second: Int, class: Class }

pub fn pairs(site: Site, bench: Bench) -> List<Pair> {
  // Every pair of joint sets is there exactly once, and nothing else is.
  claim every a: Int, b: Int {
    times_listed(result, a, b) == if 0 <= a < b < site.joint_sets.size { 1 } else { 0 }
  }

  claim every pair in result { is_marked_right(site, pair) }

  // Each is classified from its own two joint sets, on this bench.
  claim every pair in result {
    is_class_of(pair.class, site.joint_sets[pair.first], site.joint_sets[pair.second], site, bench)
  }

  joints = site.joint_sets
  var found = List<Pair>()
  for first in 0..joints.size {
    invariant every pair in found { is_marked_right(site, pair) }
    invariant every pair in found {
      is_class_of(pair.class, joints[pair.first], joints[pair.second], site, bench)
    }

    for second in first + 1..joints.size {
      invariant every a: Int, b: Int {
        times_listed(found, a, b)
          == if 0 <= a < b < joints.size and (a < first or (a == first and b < second)) {
            1
          } else {
            0
          }
      }

      class = classify(joints[first], joints[second], site, bench)
      found.push(Pair { first, second, class })
    }
  }

  found
}

spec fn times_listed(found: [Pair], first: Int, second: Int) -> Int {
  found.count(pair => pair.first == first and pair.second == second)
}

// A pair is marked as nearly parallel just when its own two joint sets are.
spec fn is_marked_right(site: Site, pair: Pair) -> Bool {
  joints = site.joint_sets
  0 <= pair.first < pair.second < joints.size
    and (pair.class is :no_wedge(:nearly_parallel))
      == wedge.are_nearly_parallel(joints[pair.first], joints[pair.second], site.parallel_below)
}

// A wedge that's freed is never dropped, and has its own joints' friction and water.
spec fn is_class_of(
  class: Class,
  first: JointSet,
  second: JointSet,
  site: Site,
  bench: Bench,
) -> Bool {
  match wedge.build(first, second, bench, site.parallel_below) {
    :no_wedge(reason) => class is :no_wedge(given) and given == reason
    :freed(shape) => class is :free(kept, free)
      and identical(kept, shape)
      and identical(free.block, Block.of_wedge(shape, first, second, site.rock_weight_kn_m3))
  }
}

pub fn classify(first: JointSet, second: JointSet, site: Site, bench: Bench) -> Class {
  claim (result is :no_wedge(:nearly_parallel))
    == wedge.are_nearly_parallel(first, second, site.parallel_below)
  claim is_class_of(result, first, second, site, bench)

  match wedge.build(first, second, bench, site.parallel_below) {
    :no_wedge(reason) => :no_wedge(reason)
    :freed(shape) => {
      block = Block.of_wedge(shape, first, second, site.rock_weight_kn_m3)
      :free(shape, FreeBlock(block))
    }
  }
}

// `joint` is a position in the site's joint sets. The block is one metre of the slab.
pub data Slab { joint: Int, free: FreeBlock }

pub fn slabs(site: Site, bench: Bench) -> List<Slab> {
  // Every joint set that frees a slab is there exactly once, and no other is.
  claim every at, joint in site.joint_sets {
    result.count(each => each.joint == at) == if slab.frees_slab(joint, bench) { 1 } else { 0 }
  }

  claim every each in result { is_own_slab(site, bench, each) }

  var found = List<Slab>()
  for at, joint in site.joint_sets {
    invariant every each in found { each.joint < at and is_own_slab(site, bench, each) }

    block = slab.block(joint, bench, site.rock_weight_kn_m3) else continue
    found.push(Slab { joint: at, free: FreeBlock(block) })
  }

  found
}

// The slab is the one that its own joint set frees from that bench.
spec fn is_own_slab(site: Site, bench: Bench, found: Slab) -> Bool {
  0 <= found.joint < site.joint_sets.size
    and slab.block(site.joint_sets[found.joint], bench, site.rock_weight_kn_m3) is some(block)
    and identical(found.free.block, block)
}

// What frees a block. The numbers are positions in the site's joint sets.
pub type Source = wedge(first: Int, second: Int, shape: Wedge) | slab(joint: Int)

// One entry in a face's list of wedges and slabs.
pub data ListedBlock { source: Source, free: FreeBlock }

// Returns the wedges and then the slabs, which is the order of every report.
pub fn blocks(found_pairs: [Pair], found_slabs: [Slab]) -> List<ListedBlock> {
  // Every wedge and slab is listed, and nothing else is.
  claim every pair in found_pairs {
    if pair.class is :free(_, free) {
      any each in result { identical(each.free, free) }
    }
  }

  claim every found in found_slabs {
    any each in result { identical(each.free, found.free) }
  }

  claim every each in result {
    (any pair in found_pairs { pair.class is :free(_, free) and identical(each.free, free) })
      or any found in found_slabs { identical(each.free, found.free) }
  }

  var listed = found_pairs.filter_map(pair => listed_wedge(pair))
  for each in found_slabs {
    listed.push(ListedBlock { source: :slab(each.joint), free: each.free })
  }

  listed
}

fn listed_wedge(pair: Pair) -> ListedBlock? {
  :free(shape, free) = pair.class else return none
  ListedBlock { source: :wedge(pair.first, pair.second, shape), free }
}
