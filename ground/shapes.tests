import ./grid { Point }

pub fn rectangle(west: F64, south: F64, east: F64, north: F64) -> List<Point> {
  [
    Point { x: west, y: south },
    Point { x: east, y: south },
    Point { x: east, y: north },
    Point { x: west, y: north },
  ]
}
