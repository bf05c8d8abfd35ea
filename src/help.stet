// What the game says about itself.
import ./game { full_barrow, full_stack, wading_turns }
import ./site { Length, capacity }

pub fn welcome(seed: Int) -> Text {
  """
    PLANKS ACROSS THE MUD (seed {seed})
    Be first to wheel {full_stack} bricks from the yard to the wall. On each turn, wheel,
    lift a plank or lay one. If you're stranded, wade back, at a cost of {wading_turns} turns.
    On the map, "short M:{capacity(:short, 1)}" is a short gap with a Medium plank, and bears {capacity(:short, 1)} bricks.
    Type rules to learn the game, help for the commands, or moves for your choices.
    """
}

pub fn commands() -> Text {
  """
    Moves:
      wheel d 3       load 3 bricks in the yard, and wheel them to d
      wheel wall      wheel on with the load that you have
      wheel a b e 3   choose the route yourself, with spaces or as a-b-e
      lift a-d        lift the longest plank there, or name one: lift a-d short
      lift rack       the same, from the rack in the yard
      lay yard-a      lay your plank across a gap beside you
      wade            go back to the yard empty-handed, at a cost of {wading_turns} turns
    For short, y is the yard, w is the wall, and ya is yard-a.
    These cost no turn:
      moves           list what you can do now
      hint            ask what the computer would do
      undo            take back your latest move, and every move since
      redo            put back the moves that the latest undo took
      history         list the moves so far
      save game.txt   keep the game in that file, to go on later with --resume
      map, rules, help, quit
    """
}

pub fn rules() -> Text {
  """
    The first builder to stack {full_stack} bricks at the wall wins. The planks are shared.

    WHEEL as far as you like, over spans that bear your load. Load up to {full_barrow} bricks
      in the yard. They stay in the barrow until you stop at the wall or the yard.
      A route may double back, so long as it ends somewhere new.
      You can't enter a support where your rival stands. A span bears, in bricks:
                      short gap   medium gap   long gap
          one plank       {capacities(1)}
          doubled         {capacities(2)}
    LIFT a plank from a gap beside you. In the yard, you can also take one from the
      rack, or winch one in from any gap. You can carry one, even as you wheel.
    LAY your plank across a gap beside you that's no longer than the plank is.
    WADE back to the yard from anywhere. It costs {wading_turns} turns, counting this one. Your
      load goes back on your pile, and your plank goes on the rack.

    The span that you last laid or crossed is IN USE, and has your mark, @ or &.
    Your rival may cross it, but can't lift from it. You give it up when you lay or
    cross another, lift from it or wade. The rest of your way back can be stolen.
    """
}

fn capacities(planks: Int) -> Text {
  Length.all.map(gap => "{capacity(gap, planks)}").join(" ".repeat(11))
}
