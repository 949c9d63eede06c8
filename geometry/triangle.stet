// Three indexes into a mesh's vertices, counterclockwise as seen from the side that it faces.
pub type Triangle = [Size; 3]

// Makes the triangles face the other way.
pub fn flip_all(edit triangles: [Triangle]) {
  for edit triangle in triangles { triangle.swap(1, 2) }
}
