# The afternoon that's used when none is given. Copy it, and write down one of your own.
2:00 begin       She pours the first pink. They said Saturday, and it is Saturday.
2:10 wait        She sets out two cups, and then the good plate.
2:24 hurry       A bus stops outside. She flings in the next ladle and runs to the gate. It is only the man with the eggs.
2:41 wait        She tells the cat that she had not thought it would be that bus.
2:53 linger 12m  She goes to the window to look at the weather, which is in the direction of the bus stop.
3:10 bump        The telephone rings, and her elbow finds the steamer. Wrong number.
3:21 wait        She puts one cup back in the cupboard. She takes it out again.
3:33 linger 9m   Rain on the road. She stays at the window, working out who has an umbrella.
4:12 arrive      Wet sandals in the hall, and a small hand over the edge of the table. “Nenek, can I peel it?”
