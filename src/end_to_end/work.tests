// Examples of what the usual report owes, stops and wastes.
import server/scenarios
import ./inputs { with_files }
import ./outputs { rows_under }

test "spare frames are kept, and owed only on request" with scenarios {
  with_files("a,1,20", "a,layout,Ana,1,30,done", () => {
    expect rows_under("FINISHED") == ["layout Ana a 29-30 2 not in the edit"]
    expect rows_under("FINISHED", "--handles 0") == ["layout Ana a 21-30 10 not in the edit"]
    expect rows_under("NEW")[0] == "animation (unassigned) a 1-20 20 not started"
    expect rows_under("NEW", "--handles 3 --owe-handles")[0]
      == "layout Ana a -2 to 0 3 extend the head"
  })
}

test "each reason to stop is given" with scenarios {
  tracker = "a,color,Ana,1,5,done\na,color,Bo,5,15,wip\na,color,Cy,11,40,todo\nb,color,Cy,1,9,wip"
  with_files("a,1,20", tracker, () => {
    expect rows_under("NO LONGER") == [
      "color Bo a 5 1 already finished",
      "color Cy a 29-40 12 not in the edit",
      "color Cy a 11-15 5 scheduled twice",
      "color Cy b 1-9 9 shot canceled",
    ]
  })
}

test "an artist with the same frames in two rows isn't told to stop them" with scenarios {
  tracker = "a,color,Bo,1,15,wip\na,color,Bo,1,15,wip\na,color,Bo,11,20,todo\na,color,Cy,1,5,todo"
  with_files("a,1,20", tracker, () => {
    expect rows_under("OWED") == ["color Bo a 1-15 15 ongoing", "color Bo a 16-20 5 planned"]
    expect rows_under("NO LONGER") == ["color Cy a 1-5 5 scheduled twice"]
  })
}

test "frames in two of an artist's rows are stopped once" with scenarios {
  with_files("a,1,50", "a,color,Ana,1,80,ongoing\na,color,Ana,1,80,planned", () => {
    expect rows_under("NO LONGER") == ["color Ana a 59-80 22 not in the edit"]
    expect rows_under("FRAMES BY ARTIST")[2] == "color Ana 0 50 22 0"
  })
}

test "an ongoing row stops a frame first, and another artist stops it too" with scenarios {
  tracker = "a,color,Ana,70,100,planned\na,color,Ana,1,80,ongoing\na,color,Ana,1,80,planned\n"
    + "a,color,Bo,75,90,planned"
  with_files("a,1,50", tracker, () => {
    expect rows_under("NO LONGER") == [
      "color Ana a 59-80 22 not in the edit",
      "color Ana a 81-100 20 not in the edit",
      "color Bo a 75-90 16 not in the edit",
    ]
    expect rows_under("FRAMES BY DEPARTMENT")[2] == "color 50 0 0 50 58 0"
    expect rows_under("FRAMES BY ARTIST")[2..] == ["color Ana 0 50 42 0", "color Bo 0 0 16 0"]
  })
}

test "a frame is stopped once for any reason, even in unassigned rows" with scenarios {
  tracker = "a,color,Bo,1,20,finished\na,color,Bo,21,50,ongoing\n"
    + "a,color,Ana,11,30,planned\n".repeat(2)
    + "z,color,,1,10,planned\n".repeat(2)
  with_files("a,1,50", tracker, () => {
    expect rows_under("NO LONGER") == [
      "color Ana a 11-20 10 already finished",
      "color Ana a 21-30 10 scheduled twice",
      "color (unassigned) z 1-10 10 shot canceled",
    ]
    expect rows_under("FRAMES BY DEPARTMENT")[2] == "color 50 20 0 30 30 0"
  })
}

test "a retake stops where the edit has dropped it, and finished frames there are wasted"
    with scenarios {
  tracker =
    "a,color,Ana,1,35,done\na,color,Bo,11,40,retake\nb,color,Ana,1,9,done\nb,color,Bo,1,5,retake"
  with_files("a,1,20", tracker, () => {
    expect rows_under("OWED") == ["color Bo a 11-20 10 retake"]
    expect rows_under("NO LONGER")
      == ["color Bo a 29-40 12 not in the edit", "color Bo b 1-5 5 shot canceled"]
    expect rows_under("FINISHED")
      == ["color Ana a 29-35 7 not in the edit", "color Ana b 1-9 9 shot canceled"]
  })
}

test "a frame in several retakes stays with the first" with scenarios {
  tracker =
    "a,color,Ana,1,20,done\na,color,Cy,1,10,retake\na,color,Bo,6,15,retake\na,color,Cy,1,5,retake"
  with_files("a,1,20", tracker, () => {
    expect rows_under("OWED") == ["color Bo a 11-15 5 retake", "color Cy a 1-10 10 retake"]
    expect rows_under("NO LONGER") == ["color Bo a 6-10 5 scheduled twice"]
    expect rows_under("FRAMES BY DEPARTMENT")[2] == "color 20 5 0 15 5 0"
  })
}

test "a retake keeps its spare frames from another row, even if they aren't owed" with scenarios {
  with_files(
    "a,1,20",
    "a,color,Ana,1,28,done\na,color,Bo,21,28,wip\na,color,Cy,21,24,retake",
    () => {
      expect rows_under("OWED").is_empty()
      expect rows_under("NO LONGER")
        == ["color Bo a 25-28 4 already finished", "color Bo a 21-24 4 scheduled twice"]
    },
  )
}
