// The houses, in the order that they're played. Each of the first six brings in one idea.
import ./puzzle { Puzzle }

pub const puzzles: List<Puzzle> = [
  Puzzle {
    id: "narrow-door",
    title: "The Narrow Door",
    brief: "The piano is two paces wide, and the parlor door is only one. But that wall has a cord on it.",
    hint: "Pull cord G, push the piano east until all of it is in the parlor, and then pull G again.",
    drawing: """
      mmmmmm#ppFpp
      mmmmmm#ppppp
      mmmmmm#ppppp
      mmmmmm#ppppp
      mmmmmm#ppppp
      mmmmmmhppppp
      mmmmmm#ppppp
      ####h#####h#
      lll#hhhh#kkk
      lllhhhhhhkkk
      lll#hhhh#kkk
      ===#hhhh#kkk
      """,
    door: "F",
    cords: "G",
    furniture: "piano@D3 cat@K2 fern@A1 armchair@F1 sofa@L3| fern@H1 armchair@A9 trunk@K12 bench@A7",
    mover: "B3",
    solution: "ee G ee G",
  },
  Puzzle {
    id: "library",
    title: "The Missing Library",
    brief: "A whole library stands between the piano and the parlor. Somebody has left a bench in the stacks.",
    hint: "The bench lies through row 6. Tuck the walls on either side of the library, and push it out first.",
    drawing: """
      mmmmmm#bbbbb
      mmmmmm#bbbbb
      mmmmmmhbbbbb
      mmmmmm#bbbbb
      l#########h#
      l==l==l==#hh
      lllllllllhhh
      =========#hh
      pppppp#kk#hh
      Fppppp#kkhhh
      pppppp#kk#hh
      pppppphhhhhh
      """,
    door: "K",
    cords: "5 6 8",
    furniture: "piano@B2 bench@D6| cat@G6 bed@J1 fern@A12 fern@F1 armchair@F12 trunk@I9|",
    mover: "E2",
    solution: "wss 5 8 ss 6 nnnnwssss 8 6 5",
  },
  Puzzle {
    id: "two-doors",
    title: "Two Doors Make One",
    brief: "These walls have no cords. Look at what stands between the doors.",
    hint: "Tuck row 4, and the doors above and below it become one wide door. Row 7 does the same further on.",
    drawing: """
      mmmm#ddd#ppp
      mmmm#ddd#ppF
      mmmmhddd#ppp
      mmmm#ddd#ppp
      mmmmhddd#ppp
      mmmm#dddhppp
      mmmm#ddd#ppp
      mmmm#dddhppp
      #h####h###h#
      hhhhhhhh#kkk
      hhhhhhhhhkkk
      hhhhhhhh#kkk
      """,
    door: "C",
    cords: "4 7",
    furniture: "piano@B2 cat@K11 bench@G1 bench@A8 fern@J1 armchair@L4 sofa@F12",
    mover: "A2",
    solution: "ne 4 swseeeeenes 7 swseeewwsssseeenenn 7 4",
  },
  Puzzle {
    id: "sofa",
    title: "Nowhere to Put the Sofa",
    brief: "The sofa fills the passage from wall to wall. It needs to be nowhere for a while.",
    hint: "A strip takes along whatever lies wholly within it. Push the sofa into row 7, and tuck it away.",
    drawing: """
      mmmm#bbbbbbb
      mmmmhbbbbbbb
      mmmm#bbbbbbb
      mmmm#####h##
      hhh##ddddddd
      hhh##ddddddd
      hhh##ddddddd
      hhh##h######
      hhh##hh#pppp
      hhhhhhh#pppF
      hhhhhhh#pppp
      ###hhhhhpppp
      """,
    door: "F",
    cords: "7 H",
    furniture: "piano@B2 sofa@A6 bed@J1 dining_table@I5 cat@L9 fern@L12 armchair@F1",
    mover: "D1",
    solution: "wwsswsssnnnes 7 sssswseeee H ee H 7",
  },
  Puzzle {
    id: "window",
    title: "The Garden Window",
    brief: "The piano is jammed in a doorway, with the cat behind it. You need another way in.",
    hint: "Tuck row 2, go out by the front door and climb in at its west window. Restore it while you're there.",
    drawing: """
      mmmmm#cccccc
      mmmmm#cccccc
      mmmmm#cccccc
      ##mm####h###
      k#mm##hhhhhh
      k#hhhhhh####
      k#hhhhhh#ppp
      khhhhhhh#ppF
      k####hhh#ppp
      lllllhhh#ppp
      llll#hhh#ppp
      ====#hhhhppp
      """,
    door: "F",
    cords: "2 I",
    furniture: "piano@C4 cat@C3 fern@G1 fern@L1 fern@L3 bench@J1 armchair@A11 armchair@L12",
    mover: "F10",
    solution: "ssswwwwwwnnnnnnnnnnn 2 eeee 2 ssssessesswwwwwnneeeee I ee I",
  },
  Puzzle {
    id: "trunk",
    title: "The Trunk in the Wall",
    brief: "Column D won't budge, because of a trunk in a room that has no door.",
    hint: "Furniture can be pushed while it's tucked away. Tuck row 9, and climb in from the west.",
    drawing: """
      mmm#dddd#ppp
      mmm#dddd#ppF
      mmm#dddd#ppp
      mmm#dddd#ppp
      h####h####h#
      hhhhhhhhhhhh
      hhhhhhhhhhhh
      #######h##h#
      wwwwww#h#kkk
      #######h#kkk
      lllllllh#kkk
      ===l===hhkkk
      """,
    door: "H",
    cords: "D I 9",
    furniture: "piano@B2 trunk@C9 bench@G4 cat@L1 armchair@A11 fern@L6 dining_table@K11",
    mover: "A1",
    solution: "sssssseeeeeees 9 sssswwwwwwwwnnnneeeewwwwsssseeeeeeeennnnnwww D wwwnnnneeee I ee I D 9",
  },
  Puzzle {
    id: "no-door",
    title: "The Room With No Door",
    brief: "Somebody built the music room round the piano, and then left a sofa in the bedroom doorway.",
    hint: "Row 8 and column I will free the piano. First get behind the sofa, by the east window of row 1.",
    drawing: """
      ccc#bbbb#www
      ccchbbbbhwww
      ccc######www
      ccc#mmmm####
      #h##mmmm#ddd
      hhh#mmmm#ddd
      hhh#mmmm#ddd
      hhh######ddd
      hhh#hhhh##h#
      hhhhhhhh#ppp
      hhh#hhhh#ppF
      hhhhhhhhhppp
      """,
    door: "B",
    cords: "I K 1 8",
    furniture: "piano@G6 sofa@I2 cat@E2 fern@A1 fern@C1 fern@A4 bench@A6| armchair@L12",
    mover: "B10",
    solution: "sseeeeeeeennenne 8 ennnnnnn 1 w 1 swwwene K neesssssssswwn K wnn I wwssswsee I 8",
  },
  Puzzle {
    id: "long-way",
    title: "The Long Way Round",
    brief: "The parlor is in the far corner. Before each push, ask how you'll get behind the piano for the next.",
    hint: "Tuck column H to reach the piano. It goes south, west, and then north through the library. You'll need a window on the way.",
    drawing: """
      ppFp#dddhddd
      pppp#ddd#ddd
      pppp#ddd#ddd
      h#########h#
      cc#lllll#hhh
      cc#lllllhhhh
      cc#==l==#h#h
      cchhhhhh#mmm
      cc#hhhhh#mmm
      ###hh####mmm
      kkhhhhm#mmmm
      kk#hhhm#mmmm
      """,
    door: "D",
    cords: "E F H 4 7",
    furniture: "piano@J8 sofa@A11 cat@J6 dining_table@K1 fern@A5 fern@B9 armchair@A1",
    mover: "D11",
    solution: "eee H eeneenn 7 nwsssesswwwww F swwnennnennnww 4 nwwssse F eeseennn H en E ww E 7 4",
  },
  Puzzle {
    id: "six-paces",
    title: "Six Paces",
    brief: "Every strip has a cord. Aim for par, or just see how small the house will go.",
    hint: "Four cords are enough: D, G, I and 4. Go round by the parlor, and push the sofa into the kitchen.",
    drawing: """
      mmm#bbbb#www
      mmm#bbbbhwww
      mmm#bbbb#www
      h###h#####h#
      dddhhhhhhhhh
      ddd#hh##l===
      ddd#hh#lllll
      h###hh#lllll
      kkk#hh#####h
      kkk#hhhc#ppp
      kkk#hh#c#ppF
      kkkhhhhchppp
      """,
    door: "F",
    cords: "A B C D E F G H I J K L 1 2 3 4 5 6 7 8 9 10 11 12",
    furniture: "piano@B2 cat@K7 sofa@H10| bench@A7 trunk@K1 armchair@A12 fern@L3 fern@L12",
    mover: "A2",
    solution: "D eenee 4 sssss G es I eeesswwwwwwnwwnneeesswseee I G D 4",
  },
]
