// Lemmas that the proofs of a lot's claims need.
part of lots

proof fn sending_lets_nobody_cut_in(was: Lot, sent: Lot, hold: Hold, to: Int, now: Moment) {
  require sent.is_after_sending(was, hold, to, now) and was.lanes[to].can_promise(hold, now)
  claim sent.lets_nobody_cut_in(was, now)

  // Such a lane has no free feet, so no ordinary hold fits.
  prove if was.lanes[to].is_awaited_spec(now) { hold.waiting }
  prove if was.lanes[to].is_awaited_spec(now) { sent.lanes[to].only_adds_waiting(was.lanes[to]) }
}

// Once a truck has moved, nothing shows that its old hold was replanned first.
proof fn move_erases_replanning(
  was: Lot,
  replanned: Lot,
  moved: Lot,
  hold: Hold,
  from: Int,
  to: Int,
  now: Moment,
) {
  require replanned.differs_only_at(was, from) and from != to
  require was.place_of(hold.truck.name) is :held(at, _) and at == from
  require replanned.lanes[from].is_after_replanning(
    was.lanes[from],
    hold.truck.name,
    hold.truck.departs,
  )
  require moved.is_after_sending(replanned, hold, to, now)
  claim moved.is_after_sending(was, hold, to, now)

  name = hold.truck.name
  :held(_, index) = was.place_of(name) else return
  (before, after) = (was.lanes[from], replanned.lanes[from])
  prove before.holds.without(index) == after.holds.without(index)
  prove after.holds.find_where(other => other.truck.name == name) == index
}
