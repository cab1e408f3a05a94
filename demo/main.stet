// Patches, smooths and simplifies a rough scan of a bone. It logs each stage, and prints the result
// as a Wavefront OBJ file, in which the patch is a group of its own.
import halfedge { Blend, Mesh, Point, from_polygons_with, no_data }
import math { tau }
import vectors { vec3 }

data Sample { at: Point, density: F64 }
type Source = scanned | patched
type Bone = Mesh<Sample, (), Source>

fn mix(a: Sample, b: Sample, fraction: F64) -> Sample {
  Sample { at: a.at.mix(b.at, fraction), density: a.density + (b.density - a.density) * fraction }
}

fn position(sample: Sample) -> Point { sample.at }
fn move_to(edit sample: Sample, at: Point) { sample.at = at }

// A tube of quads, which is open at both ends, where the scanner couldn't see.
fn scan() -> Bone {
  (radii, around) = ([0.9, 1.7, 1.5, 0.7, 0.6, 0.6, 0.8, 1.4, 1.3, 0.7], 8)
  var samples = List<Sample>(), quads = List<List<Int>>()
  for ring, radius in radii {
    for step in 0..around {
      angle = tau * F64(step) / F64(around)
      at = vec3(F64(ring), radius * angle.cos(), 0.8 * radius * angle.sin())
      samples.push(Sample { at, density: 1.0 / radius })

      (here, beside) = (ring * around + step, ring * around + (step + 1) % around)
      if ring > 0 { quads.push([here - around, beside - around, beside, here]) }
    }
  }

  from_polygons_with(samples, quads, (_, _) => (), _ => Source.scanned)
}

fn report(stage: LogLine, bone: Bone) {
  Log.line("{stage}: {bone.face_count()} faces, {bone.boundary_loops().size} holes")
}

fn print_obj(bone: Bone) {
  out = bone.to_polygons()
  for sample in out.vertices { Console.print("v {sample.at.x} {sample.at.y} {sample.at.z}") }
  for source in Source.all {
    Console.print("g {source.name}")
    for at, corners in out.polygons {
      if out.faces[at] == source {
        Console.print("f {corners.map(corner => "{corner + 1}").join(" ")}")
      }
    }
  }
}

fn main() {
  // A face's pieces get copies of its data by default, so the patches stay marked.
  blend = Blend<Sample, (), Source> { mix_vertices: mix, new_edge: no_data }
  var bone = scan()
  report("scanned", bone)

  for rim in bone.boundary_loops() { _ = bone.fill_hole(rim[0], :patched, position, blend) }
  report("patched", bone)

  for _ in 0..3 { bone.subdivide_catmull_clark(blend) }
  report("smoothed", bone)

  bone.triangulate(position, blend)
  match bone.decimate(600, position, move_to, blend) {
    :reached_target => report("simplified", bone)
    :stopped_short => report("simplified as far as it would go", bone)
  }

  print_obj(bone)
}
