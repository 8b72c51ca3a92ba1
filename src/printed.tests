// Whole afternoons, and the captions that the command prints for them.
import server/scenarios { read_file }
import ./command { expect_ending, expect_told, with_tool }

test "the default afternoon has room for every moment" with scenarios {
  set_time_limit(120s)
  stdout = """
     4:12 pm  Wet sandals in the hall, and a small hand over the edge of the table. “Nenek, can I peel it?”
     3:33 pm  Rain on the road. She stays at the window, working out who has an umbrella.
              No. 9, green. Drips from the lid left 6 pits.
     3:21 pm  She puts one cup back in the cupboard. She takes it out again.
              No. 8, white. It makes up for the one beneath.
     3:10 pm  The telephone rings, and her elbow finds the steamer. Wrong number.
              No. 7, pink. Set on a slant, 5 mm higher on the right.
     2:53 pm  She goes to the window to look at the weather, which is in the direction of the bus stop.
              No. 6, green. Drips from the lid left 6 pits.
     2:41 pm  She tells the cat that she had not thought it would be that bus.
              No. 5, white. Level, and not a mark on it.
     2:24 pm  A bus stops outside. She flings in the next ladle and runs to the gate. It is only the man with the eggs.
              No. 4, pink. Marbled with the green for 39 mm. The two won't part.
              No. 3, green. Marbled with the pink for 39 mm.
     2:10 pm  She sets out two cups, and then the good plate.
              No. 2, white. Level, and not a mark on it.
     2:00 pm  She pours the first pink. They said Saturday, and it is Saturday.
              No. 1, pink. Level, and not a mark on it.
    """
  with_tool(() => expect_told("", stdout, arguments: ""))
}

test "an afternoon with no lines is all her own" with scenarios {
  set_time_limit(120s)
  stdout = """
     3:33 pm  A small hand comes over the edge of the table.
     3:05 pm  She scrapes the bowl, and saves the spoon for someone.
              No. 9, green. Level, and not a mark on it.
     2:56 pm  The light reaches the second row of tiles.
              No. 8, white. Level, and not a mark on it.
     2:48 pm  She rinses a spoon that was already clean.
              No. 7, pink. Level, and not a mark on it.
     2:40 pm  The clock is right. She has checked.
              No. 6, green. Level, and not a mark on it.
     2:32 pm  She moves the small chair nearer to the table.
              No. 5, white. Level, and not a mark on it.
     2:23 pm  She hums the first half of a song.
              No. 4, pink. Level, and not a mark on it.
     2:16 pm  Nothing on the road but the heat.
              No. 3, green. Level, and not a mark on it.
     2:10 pm  She sets out two cups, and then the good plate.
              No. 2, white. Level, and not a mark on it.
     2:00 pm  She pours the first pink, sure that it will be today.
              No. 1, pink. Level, and not a mark on it.
    """
  with_tool(() => expect_told("", stdout))
}

// Which stripe each moment gets

test "ties happen in written order, with begin first and arrive last" with scenarios {
  set_time_limit(120s)
  input = """
    2:00 wait Apron.
    2:00 begin Go.
    2:02 wait Kettle.
    2:15 wait One.
    2:15 wait Radio.
    4:00 arrive Mei.
    2:30 wait Two.
    2:45 wait Three.
    3:00 wait Four.
    3:15 wait Five.
    3:30 wait Six.
    3:45 wait Seven.
    4:00 wait Eight.
    """
  stdout = """
     4:27 pm  The cake is cool at last.
     4:00 pm  Mei.
     4:00 pm  Eight.
              No. 9, green. Level, and not a mark on it.
     3:45 pm  Seven.
              No. 8, white. Level, and not a mark on it.
     3:30 pm  Six.
              No. 7, pink. Level, and not a mark on it.
     3:15 pm  Five.
              No. 6, green. Level, and not a mark on it.
     3:00 pm  Four.
              No. 5, white. Level, and not a mark on it.
     2:45 pm  Three.
              No. 4, pink. Level, and not a mark on it.
     2:30 pm  Two.
              No. 3, green. Level, and not a mark on it.
     2:15 pm  Radio.
     2:15 pm  One.
              No. 2, white. Level, and not a mark on it.
     2:02 pm  Kettle.
     2:00 pm  Apron.
     2:00 pm  Go.
              No. 1, pink. Level, and not a mark on it.
    """
  with_tool(() => expect_told(input, stdout))
}

test "a wait leaves the last ladle for a later bump" with scenarios {
  set_time_limit(120s)
  lines = "3:45 wait Seven.\n4:00 wait Eight.\n4:15 bump The cat.\n5:00 wait Lamps."
  captions = """
     5:00 pm  A small hand comes over the edge of the table.
     5:00 pm  Lamps.
     4:15 pm  The cat.
              No. 9, green. Set on a slant, 5 mm higher on the right.
     4:00 pm  Eight.
     3:45 pm  Seven.
              No. 8, white. Level, and not a mark on it.
    """
  with_tool(() => expect_ending(lines, captions))
}

test "a hurry pours one ladle on a wet stripe, and two when it calls her from the window"
    with scenarios {
  set_time_limit(120s)
  input = """
    2:00 begin Go.
    2:15 wait One.
    2:18 hurry A bus.
    2:45 wait Three.
    3:00 wait Four.
    3:15 linger 40m Rain.
    3:25 wait Thunder.
    3:30 hurry A taxi.
    4:00 wait Eight.
    5:00 arrive Mei.
    """
  stdout = """
     5:00 pm  Mei.
     4:00 pm  Eight.
              No. 9, green. Level, and not a mark on it.
     3:30 pm  A taxi.
              No. 8, white. Marbled with the pink for 36 mm. The two won't part.
              No. 7, pink. Marbled with the white for 36 mm.
     3:25 pm  Thunder.
     3:15 pm  Rain.
              No. 6, green. Drips from the lid left 6 pits.
     3:00 pm  Four.
              No. 5, white. Level, and not a mark on it.
     2:45 pm  Three.
              No. 4, pink. Level, and not a mark on it.
     2:18 pm  A bus.
              No. 3, green. Marbled with the white for 37 mm. The two won't part.
     2:15 pm  One.
              No. 2, white. Marbled with the green for 37 mm.
     2:00 pm  Go.
              No. 1, pink. Level, and not a mark on it.
    """
  with_tool(() => expect_told(input, stdout))
}

test "once the ladles are gone, moments join the last stripe" with scenarios {
  set_time_limit(120s)
  input = """
    2:00 begin Go.
    2:15 linger 1m One.
    2:30 linger 1m Two.
    2:45 linger 1m Three.
    3:00 linger 1m Four.
    3:15 linger 1m Five.
    3:30 linger 1m Six.
    3:45 linger 1m Seven.
    4:00 hurry A bus.
    4:02 hurry A taxi.
    4:15 bump The cat.
    4:40 linger 30m Dusk.
    """
  stdout = """
     5:10 pm  A small hand comes over the edge of the table.
     4:40 pm  Dusk.
     4:15 pm  The cat.
     4:02 pm  A taxi.
     4:00 pm  A bus.
              No. 9, green. Level, and not a mark on it.
     3:45 pm  Seven.
              No. 8, white. Level, and not a mark on it.
     3:30 pm  Six.
              No. 7, pink. Level, and not a mark on it.
     3:15 pm  Five.
              No. 6, green. Level, and not a mark on it.
     3:00 pm  Four.
              No. 5, white. Level, and not a mark on it.
     2:45 pm  Three.
              No. 4, pink. Level, and not a mark on it.
     2:30 pm  Two.
              No. 3, green. Level, and not a mark on it.
     2:15 pm  One.
              No. 2, white. Level, and not a mark on it.
     2:00 pm  Go.
              No. 1, pink. Level, and not a mark on it.
    """
  with_tool(() => expect_told(input, stdout))
}

test "her own event is put off if a hurry would catch it wet" with scenarios {
  set_time_limit(120s)
  input = """
    2:00 begin
    2:03 hurry
    2:03 hurry
    2:04 hurry
    2:05 hurry
    2:39 hurry A taxi.
    """
  stdout = """
     3:30 pm  A small hand comes over the edge of the table.
     3:01 pm  She scrapes the bowl, and saves the spoon for someone.
              No. 9, green. Level, and not a mark on it.
     2:54 pm  The light reaches the second row of tiles.
              No. 8, white. Level, and not a mark on it.
     2:39 pm  A taxi.
              No. 7, pink. Marbled with the green for 36 mm. The two won't part.
              No. 6, green. Marbled with the pink for 36 mm.
     2:05 pm  A bus stops outside.
              No. 5, white. Marbled with the pink for 59 mm. The two won't part.
     2:04 pm  A bus stops outside.
              No. 4, pink. Marbled with the white for 59 mm. The two won't part.
     2:03 pm  A bus stops outside.
              No. 3, green. Marbled with the pink for 66 mm. The two won't part.
     2:03 pm  A bus stops outside.
              No. 2, white. Marbled with the green for 70 mm. The two won't part.
     2:00 pm  She pours the first pink, sure that it will be today.
              No. 1, pink. Marbled with the white for 62 mm.
    """
  with_tool(() => expect_told(input, stdout))
}

// When the child comes

test "the child waits out a long lingering on the last stripe" with scenarios {
  set_time_limit(120s)
  captions = """
     5:50 pm  A small hand comes over the edge of the table.
     4:00 pm  Rain.
              No. 9, green. Drips from the lid left 6 pits.
     3:45 pm  Seven.
              No. 8, white. Level, and not a mark on it.
    """
  with_tool(() => expect_ending("3:45 wait Seven.\n4:00 linger 90m Rain.", captions))
}

test "an early child calls her from the window, and a wait doesn't" with scenarios {
  set_time_limit(120s)
  lines = "3:45 wait Seven.\n4:00 linger 90m Rain.\n4:15 wait Thunder.\n4:30 arrive Mei."
  captions = """
     4:50 pm  The cake is cool at last.
     4:30 pm  Mei.
     4:15 pm  Thunder.
     4:00 pm  Rain.
              No. 9, green. Drips from the lid left 6 pits.
     3:45 pm  Seven.
              No. 8, white. Level, and not a mark on it.
    """
  with_tool(() => expect_ending(lines, captions))
}

// The marks that are left

test "one minute at the window can pit a stripe that it joins" with scenarios {
  set_time_limit(120s)
  stdout = """
     3:34 pm  A small hand comes over the edge of the table.
     3:05 pm  She scrapes the bowl, and saves the spoon for someone.
              No. 9, green. Level, and not a mark on it.
     2:57 pm  The light reaches the second row of tiles.
              No. 8, white. Level, and not a mark on it.
     2:48 pm  She rinses a spoon that was already clean.
              No. 7, pink. Level, and not a mark on it.
     2:40 pm  The clock is right. She has checked.
              No. 6, green. Level, and not a mark on it.
     2:32 pm  She moves the small chair nearer to the table.
              No. 5, white. Level, and not a mark on it.
     2:23 pm  She hums the first half of a song.
              No. 4, pink. Level, and not a mark on it.
     2:16 pm  Nothing on the road but the heat.
              No. 3, green. Level, and not a mark on it.
     2:10 pm  She sets out two cups, and then the good plate.
              No. 2, white. It makes up for the one beneath.
     2:02 pm  She lingers at the window.
     2:00 pm  She pours the first pink, sure that it will be today.
              No. 1, pink. Drips from the lid left 2 pits.
    """
  with_tool(() => expect_told("2:00 begin\n2:02 linger 1m\n", stdout))
}

test "a stripe that's knocked and then left has both flaws" with scenarios {
  set_time_limit(120s)
  lines = "3:45 wait Seven.\n4:00 bump The cat.\n4:01 linger 20m Rain."
  captions = """
     4:41 pm  A small hand comes over the edge of the table.
     4:01 pm  Rain.
     4:00 pm  The cat.
              No. 9, green. Drips from the lid left 6 pits. Set on a slant, 5 mm higher on the right.
     3:45 pm  Seven.
              No. 8, white. Level, and not a mark on it.
    """
  with_tool(() => expect_ending(lines, captions))
}

test "a stripe with a step near one end isn't called slanted, if the tin was never knocked"
    with scenarios {
  set_time_limit(120s)
  input = """
    2:00 begin
    2:01 hurry
    2:02 linger
    2:08 hurry
    2:15 linger
    2:21 hurry
    """
  stdout = """
     3:34 pm  A small hand comes over the edge of the table.
     3:05 pm  She scrapes the bowl, and saves the spoon for someone.
              No. 9, green. Level, and not a mark on it.
     2:57 pm  The light reaches the second row of tiles.
              No. 8, white. Level, and not a mark on it.
     2:49 pm  She rinses a spoon that was already clean.
              No. 7, pink. Level, and not a mark on it.
     2:41 pm  The clock is right. She has checked.
              No. 6, green. Level, and not a mark on it.
     2:21 pm  A bus stops outside.
              No. 5, white. Marbled with the pink for 32 mm. The two won't part.
              No. 4, pink. Marbled with the white for 32 mm.
     2:15 pm  She lingers at the window.
     2:08 pm  A bus stops outside.
              No. 3, green. Marbled with the white for 47 mm. Drips from the lid left 4 pits. The two won't part.
     2:02 pm  She lingers at the window.
     2:01 pm  A bus stops outside.
              No. 2, white. Marbled with the green for 47 mm. The two won't part.
     2:00 pm  She pours the first pink, sure that it will be today.
              No. 1, pink. Marbled with the white for 47 mm.
    """
  with_tool(() => {
    expect_told(input, stdout, "- --out out")
    expect read_file("out/afternoon.svg") is some(svg)
      and svg.contains("Marbled")
      and not svg.contains("slant")
  })
}

test "a knocked stripe whose ends are nearly level is only rippled" with scenarios {
  set_time_limit(120s)
  input = """
    2:00 begin
    2:15 bump
    2:33 wait
    2:35 bump
    """
  stdout = """
     3:52 pm  A small hand comes over the edge of the table.
     3:24 pm  She scrapes the bowl, and saves the spoon for someone.
              No. 9, green. Level, and not a mark on it.
     3:15 pm  The light reaches the second row of tiles.
              No. 8, white. Level, and not a mark on it.
     3:07 pm  She rinses a spoon that was already clean.
              No. 7, pink. Level, and not a mark on it.
     2:59 pm  The clock is right. She has checked.
              No. 6, green. Level, and not a mark on it.
     2:51 pm  She moves the small chair nearer to the table.
              No. 5, white. Level, and not a mark on it.
     2:43 pm  She hums the first half of a song.
              No. 4, pink. It makes up for the one beneath.
     2:35 pm  She turns too quickly, and knocks the steamer.
     2:33 pm  She listens for the gate.
              No. 3, green. Barely rippled.
     2:15 pm  She turns too quickly, and knocks the steamer.
              No. 2, white. Set on a slant, 5 mm higher on the left.
     2:00 pm  She pours the first pink, sure that it will be today.
              No. 1, pink. Level, and not a mark on it.
    """
  with_tool(() => expect_told(input, stdout))
}
