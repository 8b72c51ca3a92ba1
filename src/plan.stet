// Shares the nine ladles out over an afternoon, so that each interruption has a stripe to mark.
import ./afternoon { Afternoon, Interruption, Minutes }
import ./clock { minute }
import ./tin { stripe_count }

// How she treats one ladle. A hurry is a stripe that's `cut_short`, and then one that's `rushed`.
pub type Manner = patient | cut_short | rushed | linger(Minutes) | bump

// She pours at `due`, or as soon after that as she's done with the stripe before.
pub data Turn { due: Int, manner: Manner, words: Text }

// How long a stripe has been steaming when she's hurried into covering it.
pub const hurried_seconds = 210

pub const cooling_seconds = 20 * minute

// A generous guess at how long a stripe takes to set. It only decides where the quiet stripes go.
const setting_seconds = 10 * minute

const quiet_words: List<Text> = [
  "She sets out two cups, and then the good plate.",
  "Nothing on the road but the heat.",
  "She hums the first half of a song.",
  "She moves the small chair nearer to the table.",
  "The clock is right. She has checked.",
  "She rinses a spoon that was already clean.",
  "The light reaches the second row of tiles.",
  "She scrapes the bowl, and saves the spoon for someone.",
]

fn turns_for(interruption: Interruption) -> List<Turn> {
  Interruption { at: due, act, words } = interruption
  match act {
    :wait => [Turn { due, manner: :patient, words }]
    :linger(minutes) => [Turn { due, manner: :linger(minutes), words }]
    :bump => [Turn { due, manner: :bump, words }]
    :hurry => [
      Turn { due: due - hurried_seconds, manner: :cut_short, words },
      Turn { due, manner: :rushed, words },
    ]
  }
}

fn expected_seconds(manner: Manner) -> Int {
  match manner {
    :patient | :bump => setting_seconds
    :cut_short => hurried_seconds
    :rushed => setting_seconds * 3 / 2
    :linger(minutes) => max((minutes + 1) * minute, setting_seconds)
  }
}

// The idle time after a turn, and how many quiet stripes she pours in it.
data Lull { start: Int, seconds: Int, stripes: Int = 0 }

fn lulls_after(turns: [Turn], finish: Int) -> List<Lull> {
  var lulls = List<Lull>(), free_at = turns[0].due
  for at, turn in turns {
    free_at = max(free_at, turn.due) + expected_seconds(turn.manner)
    next_due = turns.get(at + 1)?.due else finish
    lulls.push(Lull { start: free_at, seconds: max(next_due - free_at, 0) })
  }

  lulls
}

// A quiet stripe goes in the roomiest lull. If it would hold up an interruption, it goes last.
fn add_quiet_stripe(edit lulls: List<Lull>) {
  roomiest = lulls.find_max_by(lull => lull.seconds / (lull.stripes + 1))
    else panic("a lull follows the first pour")
  fits = lulls[roomiest].seconds / (lulls[roomiest].stripes + 1) >= setting_seconds
  lulls[if fits { roomiest } else { lulls.size - 1 }].stripes += 1
}

// Returns a turn for each of the nine stripes.
pub fn turns(day: Afternoon) -> List<Turn> {
  first = Turn { due: day.beginning.at, manner: :patient, words: day.beginning.words }
  var marked: List<Turn> = [first]
  for interruption in day.interruptions { marked.append(turns_for(interruption)) }

  var lulls = lulls_after(marked, day.arrival.at - cooling_seconds)
  for _ in marked.size..stripe_count { add_quiet_stripe(edit lulls) }

  var all = List<Turn>()
  for at, lull in lulls {
    all.push(marked[at])
    for step in 0..lull.stripes {
      due = lull.start + lull.seconds * step / lull.stripes
      all.push(Turn { due, manner: :patient, words: quiet_words[all.size - 1] })
    }
  }

  all
}
