import ./fixtures { mask_of }

fn mesh_of(text: Str) -> Mesh { Mesh(mask_of(text)) }

test "a plain sheet has a node for each cell, and a ring of them around it" {
  plastic = mask_of("solid rect 0,0 80,20")
  sheet = Mesh(plastic)
  expect sheet.elements.size == 10 * 3
  expect sheet.total_nodes == 12 * 5
  expect sheet.bulks(plastic, 29) == List.filled(32, mask.full_coverage) + List.filled(32, 0)
}

test "the two sides of a slit in one cell share no node" {
  slit = mesh_of("solid rect 0,0 80,80\nhole rect 44,20 45,80")
  left = slit.element_at(Pixel { x: 59, y: 90 }) else panic("it's plastic")
  right = slit.element_at(Pixel { x: 61, y: 90 }) else panic("it's plastic")
  expect left.corner == right.corner
  expect not left.nodes.any(node => right.nodes.has(node))
}
