// A pearl as a Wavefront OBJ file, in millimeters, which most 3D viewers can open.
import ./scans { Name, Radius }
import ./sphere { Sphere }

pub fn to_obj(sphere: Sphere, name: Name, radii: [Radius]) -> Text {
  require radii.size == sphere.size()

  var obj = "o {name}\ns 1\n"
  for point, direction in sphere.directions {
    at = direction.times(F64(radii[point]) / 1000.0)
    obj.add("v {at.x.to_fixed(6)} {at.y.to_fixed(6)} {at.z.to_fixed(6)}\n")
  }

  for [a, b, c] in sphere.triangles { obj.add("f {a + 1} {b + 1} {c + 1}\n") }
  obj
}
