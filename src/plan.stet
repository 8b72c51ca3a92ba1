// Shares the nine ladles out over an afternoon, so that each interruption has a stripe to mark.
import ./afternoon { Afternoon, Interruption, Minutes }
import ./clock { minute }
import ./tin { stripe_count }

// How she treats one ladle. A hurry is a stripe that's `cut_short`, and then one that's `rushed`.
pub type Manner = patient | cut_short | rushed | linger(Minutes) | bump

// She pours at `due`, or as soon after that as she's done with the stripe before.
pub data Turn { due: Int, manner: Manner, words: Text }

// How long a stripe has been steaming when she's hurried into covering it.
pub const hurried_seconds = 210

pub const cooling_seconds = 20 * minute

// A generous guess at how long a stripe takes to set. It only decides where the quiet stripes go.
const setting_seconds = 10 * minute

const quiet_words: List<Text> = [
  "She sets out two cups, and then the good plate.",
  "Nothing on the road but the heat.",
  "She hums the first half of a song.",
  "She moves the small chair nearer to the table.",
  "The clock is right. She has checked.",
  "She rinses a spoon that was already clean.",
  "The light reaches the second row of tiles.",
  "She scrapes the bowl, and saves the spoon for someone.",
]

// What a stripe is to be remembered by.
pub spec data Cue { at: Int, manner: Manner, words: Text }

// A stripe that's cut short is poured ahead of the moment that marks it.
pub spec fn cue_of(turn: Turn) -> Cue {
  at = turn.due + if turn.manner == :cut_short { hurried_seconds } else { 0 }
  Cue { at, manner: turn.manner, words: turn.words }
}

pub spec fn cues_for(moment: Interruption) -> [Cue] {
  (at, words) = (moment.at, moment.words)
  match moment.act {
    :wait => [Cue { at, manner: :patient, words }]
    :hurry => [Cue { at, manner: :cut_short, words }, Cue { at, manner: :rushed, words }]
    :linger(minutes) => [Cue { at, manner: :linger(minutes), words }]
    :bump => [Cue { at, manner: :bump, words }]
  }
}

pub spec fn cues(day: Afternoon) -> [Cue] {
  [Cue { at: day.beginning.at, manner: :patient, words: day.beginning.words }]
    + day.interruptions.flat_map(moment => cues_for(moment))
}

// Whether these turns are one for each cue, in order, with only patient ones added after the first.
pub spec fn follows(turns: [Turn], wanted: [Cue]) -> Bool {
  turn = turns.last() else return wanted.is_empty()
  cue = wanted.last() else return false
  earlier = turns[..turns.size - 1]
  (cue_of(turn) == cue and follows(earlier, wanted[..wanted.size - 1]))
    or (turn.manner == :patient and follows(earlier, wanted))
}

// Nothing comes between the two stripes of a hurry.
pub spec fn keeps_hurries_whole(turns: [Turn]) -> Bool {
  every at, turn in turns {
    if turn.manner == :cut_short {
      turns.get(at + 1) is some(next)
        and next.manner == :rushed
        and next.words == turn.words
        and next.due == turn.due + hurried_seconds
    }
  }
}

fn turns_for(interruption: Interruption) -> List<Turn> {
  claim result.map(turn => cue_of(turn)) == cues_for(interruption)

  Interruption { at: due, act, words } = interruption
  match act {
    :wait => [Turn { due, manner: :patient, words }]
    :linger(minutes) => [Turn { due, manner: :linger(minutes), words }]
    :bump => [Turn { due, manner: :bump, words }]
    :hurry => [
      Turn { due: due - hurried_seconds, manner: :cut_short, words },
      Turn { due, manner: :rushed, words },
    ]
  }
}

fn expected_seconds(manner: Manner) -> Int {
  match manner {
    :patient | :bump => setting_seconds
    :cut_short => hurried_seconds
    :rushed => setting_seconds * 3 / 2
    :linger(minutes) => max((minutes + 1) * minute, setting_seconds)
  }
}

// The idle time after a turn, and how many quiet stripes she pours in it.
data Lull { start: Int, seconds: Int, stripes: Int = 0 }

fn lulls_after(turns: [Turn], finish: Int) -> List<Lull> {
  claim result.size == turns.size and every lull in result { lull.stripes == 0 }
  claim if keeps_hurries_whole(turns) {
    every at, turn in turns { turn.manner != :cut_short or result[at].seconds == 0 }
  }

  var lulls = List<Lull>(), free_at = turns[0].due
  for at, turn in turns {
    free_at = max(free_at, turn.due) + expected_seconds(turn.manner)
    next_due = turns.get(at + 1)?.due else finish
    lulls.push(Lull { start: free_at, seconds: max(next_due - free_at, 0) })
  }

  lulls
}

// A quiet stripe goes in the roomiest lull. If it would hold up an interruption, it goes last.
fn add_quiet_stripe(edit lulls: List<Lull>) {
  roomiest = lulls.find_max_by(lull => lull.seconds / (lull.stripes + 1))
    else panic("a lull follows the first pour")
  fits = lulls[roomiest].seconds / (lulls[roomiest].stripes + 1) >= setting_seconds
  lulls[if fits { roomiest } else { lulls.size - 1 }].stripes += 1
}

// Returns a turn for each of the nine stripes.
pub fn turns(day: Afternoon) -> List<Turn> {
  // Every moment has its own turn, with its time and its words, and she adds no trouble of her own.
  claim follows(result, cues(day))
  claim if afternoon.fits(day) { result.size == stripe_count }
  claim keeps_hurries_whole(result)

  first = Turn { due: day.beginning.at, manner: :patient, words: day.beginning.words }
  var marked: List<Turn> = [first]
  for at, interruption in day.interruptions {
    invariant marked.map(turn => cue_of(turn))
      == cues(day)[..1] + day.interruptions[..at].flat_map(moment => cues_for(moment))
    invariant marked.size
      == 1 + day.interruptions[..at].sum(one => afternoon.stripes_marked(one.act))
    invariant marked.size > 0 and keeps_hurries_whole(marked)

    marked.append(turns_for(interruption))
  }

  var lulls = lulls_after(marked, day.arrival.at - cooling_seconds)
  for count in marked.size..stripe_count {
    invariant lulls.size == marked.size and every lull in lulls { lull.stripes >= 0 }
    invariant lulls.sum(lull => lull.stripes) == count - marked.size

    invariant every at, turn in marked {
      turn.manner != :cut_short or (lulls[at].seconds == 0 and lulls[at].stripes == 0)
    }

    add_quiet_stripe(edit lulls)
  }

  var all = List<Turn>()
  for at, lull in lulls {
    invariant follows(all, cues(day)[..at])
    invariant all.size == at + lulls[..at].sum(one => one.stripes)
    invariant at == 0 or all[all.size - 1] == marked[at - 1] or all[all.size - 1].manner == :patient
    invariant keeps_hurries_whole(all + marked[at..])

    all.push(marked[at])
    for step in 0..lull.stripes {
      due = lull.start + lull.seconds * step / lull.stripes
      all.push(Turn { due, manner: :patient, words: quiet_words[all.size - 1] })
    }
  }

  all
}
