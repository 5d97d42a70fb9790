import ./samples { frame_of, polygon, rectangle }

const frame = frame_of(8, 6)

fn listed(walls: [List<Segment>]) -> Text {
  ends = walls.flat_map(segments => segments.map(segment => segment.ends()))
  ends.map(((from, to)) => "{from.x},{from.y}>{to.x},{to.y}").sorted().join(" ")
}

fn frame_walls(areas: [Area]) -> Text { listed(Outline(frame, areas).along_frame) }

fn area_walls(areas: [Area]) -> Text { listed(Outline(frame, areas).along_areas) }

test "an area's sides run counterclockwise, inside a frame that runs clockwise" {
  areas = [rectangle(2, 2, 3, 1)]
  expect frame_walls(areas) == "0,0>8,0 0,6>0,0 8,0>8,6 8,6>0,6"
  expect area_walls(areas) == "2,2>2,3 2,3>5,3 5,2>2,2 5,3>5,2"
}

test "an edge inside other clear glass is left out, and one that's shared is there once" {
  expect area_walls([rectangle(1, 1, 2, 1), rectangle(3, 1, 2, 1)])
    == "1,1>1,2 1,2>3,2 3,1>1,1 3,2>5,2 5,1>3,1 5,2>5,1"
  expect area_walls([rectangle(1, 1, 3, 1), rectangle(1, 1, 1, 3)])
    == "1,1>1,2 1,2>1,4 1,4>2,4 2,1>1,1 2,2>4,2 2,4>2,2 4,1>2,1 4,2>4,1"

  plate = rectangle(1, 1, 4, 4)
  expect area_walls([plate, plate]) == area_walls([plate])
  expect area_walls([rectangle(2, 2, 1, 1), plate]) == area_walls([plate])
}

test "an edge on the frame or beyond it is left out, and so is the frame beside clear glass" {
  areas = [each(rectangle(0, 0, 2, 3), rectangle(-5, -1, 7, 4))]
  expect area_walls(areas) == "0,3>2,3 2,3>2,0"
  expect frame_walls(areas) == "0,6>0,3 2,0>8,0 8,0>8,6 8,6>0,6"
}

test "an area that's outside leaves the frame whole, even if it touches" {
  areas = [each(rectangle(-2, 0, 2, 6), rectangle(8, 6, 1, 1), rectangle(20, 2, 1, 1))]
  expect area_walls(areas) == "" and frame_walls(areas) == frame_walls([])
}

test "nothing is left of a frame that's all clear" {
  areas: List<Area> = each(
    [rectangle(0, 0, 8, 6)],
    [rectangle(-1, -1, 10, 10)],
    [polygon([(0, 0), (8, 0), (0, 6)]), polygon([(8, 6), (8, 0), (0, 6)])],
  )

  expect area_walls(areas) == "" and frame_walls(areas) == ""
}

test "a side is cut where a corner touches it" {
  areas = [polygon([(3, 0), (4, 2), (2, 2)])]
  expect frame_walls(areas) == "0,0>3,0 0,6>0,0 3,0>8,0 8,0>8,6 8,6>0,6"
}
