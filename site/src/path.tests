import ./point { at }

const corner = [at(0.0, 0.0), at(4.0, 0.0), at(4.0, 0.0), at(4.0, 4.0)]

expect length_of(corner) == 8.0
expect point_along(corner, 5.0) == at(4.0, 1.0)
expect point_along(corner, -1.0) == at(0.0, 0.0)
expect point_along(corner, 9.0) == at(4.0, 4.0)
expect spaced_along(corner, 3.0) == [at(0.0, 0.0), at(3.0, 0.0), at(4.0, 2.0)]
expect curve(at(0.0, 0.0), at(2.0, 4.0), at(4.0, 0.0))[6] == at(2.0, 2.0)
