import ./grid { Cell }

// Drafts on disk depend on this. It's what sha256sum gives for that design's design.json.
test "a design's fingerprint doesn't change from one version of the editor to the next" {
  var design = Design.new()
  design.apply(:paint(Cell { x: 0, y: 0 }, 1))
  expect fingerprint(design) == "b789aebe77b244f16c1c4b06f534e45e8c5ba60be58facc46a67379a0806637e"
}
