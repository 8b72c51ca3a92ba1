// Tries the afternoon out, to find which ladles my moments leave and where her own stripes can go.
part of kitchen

spec fn lines_of(cues: [Cue]) -> [Line] { cues.map(cue => line_of(cue)) }

spec fn are_mine_in_order(lines: [Line]) -> Bool {
  lines.size > 0 and every at, line in lines {
    line.cause is :mine(_) and (at == 0 or lines[at - 1].at <= line.at)
  }
}

spec fn has_lived(kitchen: Kitchen, lines: [Line]) -> Bool {
  lines_told(kitchen.events) == lines
    and follows_my_lines(kitchen)
    and kitchen.pours.size > 0
    and lines.last() is some(last)
    and is_in_time_for(kitchen, last.at)
}

// The moments before `next` have happened, and no others of mine.
spec fn has_reached(kitchen: Kitchen, cues: [Cue], next: Int) -> Bool {
  lines_told(kitchen.events) == lines_of(cues)[..next]
    and follows_my_lines(kitchen)
    and (next == 0 or kitchen.pours.size > 0)
    and (is_in_time_for(kitchen, cues[max(next - 1, 0)].at)
      or (next < cues.size and is_in_time_for(kitchen, cues[next].at)))
}

// One try at the afternoon. It has a share for each of my moments that has happened so far.
data Rehearsal { kitchen: Kitchen, shares: List<Share> = [] }

fn Rehearsal.ladles_taken(self) -> List<Int> { @shares.map(share => share.ladles) }

spec fn is_under_way(rehearsal: Rehearsal, cues: [Cue]) -> Bool {
  are_mine_in_order(lines_of(cues))
    and rehearsal.shares.size <= cues.size
    and has_reached(rehearsal.kitchen, cues, rehearsal.shares.size)
}

spec fn is_over(rehearsal: Rehearsal, cues: [Cue]) -> Bool {
  rehearsal.shares.size == cues.size and has_lived(rehearsal.kitchen, lines_of(cues))
}

// Plays on through my last moment. It stops sooner when the one at `pause_at` is due, or once one
// hasn't taken the ladles that were `hoped` for it.
fn Rehearsal.play(edit self, cues: [Cue], pause_at: Int? = none, hoped: [Int] = []) {
  proved require is_under_way(self, cues)
  claim is_under_way(self, cues)
  claim if pause_at is none and hoped.is_empty() { @shares.size == cues.size }

  for at in @shares.size..cues.size {
    invariant @shares.size == at and has_reached(@kitchen, cues, at)

    @kitchen.carry_on_until_due(cues[at..])
    if at == pause_at { return }
    @shares.push(@kitchen.attend(cues[at..]))
    if hoped.get(at) is some(ladles) and ladles != @shares[at].ladles { return }
  }
}

// Runs the afternoon as far as my last moment.
fn rehearse(cues: [Cue], take quiet_times: List<Int>, seed: Int) -> Rehearsal {
  proved require are_mine_in_order(lines_of(cues))
  claim is_over(result, cues)

  var rehearsal = Rehearsal { kitchen: Kitchen.new(cues[0].at, quiet_times, seed) }
  rehearsal.play(cues)
  rehearsal
}

// Returns the first of my moments that fared worse here than in another try at the afternoon.
fn Rehearsal.first_hindered(self, other: Rehearsal) -> Int? {
  for at, event in @kitchen.events.filter(event => event.cause != :hers) {
    (share, other_share) = (@shares[at], other.shares[at])
    lacked_a_ladle = share.went_short and not other_share.went_short

    // A hurry rightly takes just one ladle on a wet stripe of mine, but not on one of her own.
    is_hurry = event.cause == :mine(:hurry)
    caught_hers_wet =
      is_hurry and share.ladles == 1 and @kitchen.pours[event.stripe - 1].manner == :quiet
    had_to_join = not is_hurry and share.ladles < other_share.ladles
    if lacked_a_ladle or caught_hers_wet or had_to_join { return at }
  }

  none
}

// A wait saves ladles for later moments, which may not use them all. This gives each that's left
// over in `alone` to the earliest wait that went short, if that costs no other moment anything.
// `alone` and the result are both without her own stripes.
fn share_ladles(cues: [Cue], take alone: Rehearsal, seed: Int) -> Rehearsal {
  proved require are_mine_in_order(lines_of(cues)) and is_over(alone, cues)
  claim is_over(result, cues)

  // A promise changes nothing before its own moment, so every trial starts from there.
  var best = alone, so_far = Rehearsal { kitchen: Kitchen.new(cues[0].at, [], seed) }
  for at in 0..cues.size {
    invariant is_under_way(so_far, cues) and is_over(best, cues)

    if best.kitchen.ladles_left() == 0 { break }
    if not best.shares[at].went_short { continue }

    var hoped = best.ladles_taken()
    so_far.play(plan.promise(cues, hoped), pause_at: at)
    hoped[at] = 1
    var trial = so_far
    trial.play(plan.promise(cues, hoped), hoped: hoped)
    if trial.ladles_taken() == hoped and trial.first_hindered(best) is none { best = trial }
  }

  best
}

// Pours the ladles that are left in `alone` as her own stripes, where they hinder none of my
// moments.
fn add_her_stripes(day: Afternoon, take alone: Rehearsal, seed: Int) -> Rehearsal {
  proved require afternoon.is_in_order(day) and is_over(alone, plan.cues(day))
  claim is_over(result, plan.cues(day))

  if alone.kitchen.ladles_left() == 0 { return alone }
  cues = plan.promise(plan.cues(day), alone.ladles_taken())
  var lulls = plan.lulls_after(day, alone.ladles_taken())

  // This ends, since each round moves a stripe to a later lull, and one in the last lull comes
  // after all of my moments.
  loop {
    rehearsal = rehearse(cues, plan.quiet_times(lulls), seed)
    hindered = rehearsal.first_hindered(alone) else return rehearsal
    plan.put_off(edit lulls, hindered)
  }
}

// Fits her own stripes round my moments. The plan can only guess at that, since each stripe changes
// how long the later ones take to set, so it's tried in the steamer until it works.
fn arrange(day: Afternoon, seed: Int) -> Kitchen {
  proved require afternoon.is_in_order(day)
  claim has_lived(result, lines_written(day))

  // First suppose that there's room for everything. If each of my moments then takes all the ladles
  // that it could, her stripes were in nobody's way, and no other try would do better.
  cues = plan.cues(day)
  wanted = cues.map(cue => plan.ladles_wanted(cue.cause))
  roomy = rehearse(cues, plan.quiet_times(plan.lulls_after(day, wanted)), seed)
  if roomy.ladles_taken() == wanted { return roomy.kitchen }

  // Otherwise settle what my moments take by themselves, and then give her the rest.
  has_her_stripes = roomy.kitchen.pours.any(pour => pour.manner == :quiet)
  alone = if has_her_stripes { rehearse(cues, [], seed) } else { roomy }
  add_her_stripes(day, share_ladles(cues, alone, seed), seed).kitchen
}
