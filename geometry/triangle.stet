// Three indexes into a mesh's vertices, counterclockwise as seen from the side that it faces.
pub type Triangle = [Size; 3]

pub spec fn has(triangle: Triangle, vertex: Int) -> Bool {
  triangle[0] == vertex or triangle[1] == vertex or triangle[2] == vertex
}

pub spec fn is_used(vertex: Int, triangles: [Triangle]) -> Bool {
  any triangle in triangles { has(triangle, vertex) }
}

// Makes the triangles face the other way.
pub fn flip_all(edit triangles: [Triangle]) {
  claim every i, triangle in old triangles {
    triangles[i][0] == triangle[0]
      and triangles[i][1] == triangle[2]
      and triangles[i][2] == triangle[1]
  }

  claim every vertex: Int { is_used(vertex, triangles) == is_used(vertex, old triangles) }

  for edit triangle in triangles { triangle.swap(1, 2) }
}
