// What the lemmas about rings say of fans and loops.
part of topology

proof fn turns_are_one_to_one(t: Topology) {
  require t.is_chained()
  claim rings.is_one_to_one(t.turns()) and t.turns().size == t.links.size
  claim every h in 0..t.links.size {
    t.turns()[h] == if t.is_linked(h) { t.rotate(h) } else { h }
  }

  unfold t.turns()
}

proof fn nexts_are_one_to_one(t: Topology) {
  require t.is_chained()
  claim rings.is_one_to_one(t.nexts()) and t.nexts().size == t.links.size
  claim every h in 0..t.links.size {
    t.nexts()[h] == if t.is_linked(h) { t.next(h) } else { h }
  }

  unfold t.nexts()
}

pub proof fn turns_stay_in_fans(t: Topology) {
  require t.is_chained()
  claim every h in 0..t.links.size {
    if t.is_linked(h) { t.fan_name(t.rotate(h)) == t.fan_name(h) }
  } by {
    turns_are_one_to_one(t)
    rings.steps_keep_names(t.turns())
    unfold t.fan_name(h)
    unfold t.fan_name(t.rotate(h))
  }
}

pub proof fn nexts_stay_in_loops(t: Topology) {
  require t.is_chained()
  claim every h in 0..t.links.size {
    if t.is_linked(h) { t.loop_name(t.next(h)) == t.loop_name(h) }
  } by {
    nexts_are_one_to_one(t)
    rings.steps_keep_names(t.nexts())
    unfold t.loop_name(h)
    unfold t.loop_name(t.next(h))
  }
}
