import ./collisions { Track }
import ./growth { Bud }
import ./rays { Ray, Velocity }
import ./samples { frame_of, seed, whole_pattern }

fn bud(track: Track) -> Bud? {
  if track.needle != 2 { return none }
  Bud { delay: 3000, velocity: Velocity { x: 0, y: -10_000 } }
}

test "each tip has one row, with one cause" {
  frame = frame_of(12, 8)
  seeds = [seed(2, 4, 1, 0), seed(4, 2, 0, 1), seed(8, 4, -1, 0), seed(1, 1, 0, 1)].map(
    early => Ray { ..early, start: 500 }
  )
  expect csv(whole_pattern(growth.grow(frame, seeds, bud))) == """
    needle,parent,start_x,start_y,start_time,end_x,end_y,end_time,cause,stopped_by
    0,,2,4,0.500000,5,4,3.500000,head-on,2
    0,,2,4,0.500000,0,4,2.500000,frame,left
    1,,4,2,0.500000,4,4,2.500000,tie,0
    1,,4,2,0.500000,4,0,2.500000,frame,top
    2,,8,4,0.500000,5,4,3.500000,head-on,0
    2,,8,4,0.500000,12,4,4.500000,frame,right
    3,,1,1,0.500000,1,4,3.500000,hit,0
    3,,1,1,0.500000,1,0,1.500000,frame,top
    4,2,11,4,3.500000,11,0,7.500000,frame,top

    """
}
