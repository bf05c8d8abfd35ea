import ./fixtures { game_after, lift, lift_from_rack, random_game, road }

test "a game in progress is drawn with its spans, marks and standings" {
  game = game_after(road, [
    lift_from_rack(:long),
    :wheel([:yard, :a, :d, :e, :wall], 3),
    :wheel([:yard, :a, :d], 2),
    lift(:short, :e_wall),
    :lay(:d_e),
  ])
  expect draw(game) == """
     YARD |   ~        ~               ~      ~              ~      ~   | WALL
          |--- short S:4 ---( a )-- medium M:3 ---(d @) . .  long . . . |
          | ~      ~          :    ~          ~     H     ~        ~    |
          |    ~            short       ~     medium ML:6@     ~      ~ |
          |          ~    ~   :    ~       ~        H    ~        ~     |
          |-- medium M:3 ---( b ) . .  long . . . ( e ) . .  short  . . |  &
          |  ~         ~      :      ~         ~    :       ~       ~   |
          |      ~         medium        ~        short         ~       |
          | ~           ~     :   ~          ~      :     ~          ~  |
          | . .  long . . . ( c ) . .  short  . . ( f ) . . medium  . . |
          |    ~      ~             ~       ~              ~      ~     |
     Rack: long
     @ Ruby  pile 10  barrow 2  stack [............] 0/12
     & Otto  pile 9   barrow 0  stack [###.........] 3/12  has a short plank
    """
}

fn number_after(line: Str, label: Str) -> Int? {
  rest = try line.cut_text(label).1
  (try rest.replace("/", " ").words().first()).to_int()
}

test "every plank and brick is shown, within 80 columns" (seed: Int, turns: u8) {
  lines = draw(random_game(seed, turns)).lines().map(line => Text(line))
  expect lines.all(line => line.size <= 80)

  map = lines[1..11].join("\n")
  legend = lines[11..].join("\n")
  expect map.count("S") + legend.count("short") == 2
  expect map.count("M") + legend.count("medium") == 3
  expect map.count("L") + legend.count("long") == 2
  for line in lines[12..] {
    expect ["pile ", "barrow ", "] "].filter_map(label => number_after(line, label)).sum() == 12
  }
}
