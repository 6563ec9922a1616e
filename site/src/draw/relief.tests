import ../rules/ground { Dent }

const crater = Dent { center: vec2(2.0, 4.0), radius: 0.1, depth: 0.03, limit: 0.045 }

fn cratered() -> Ground {
  var earth = Ground.level()
  earth.press(crater)
  earth
}

fn plain_soil() -> Soil {
  Soil {
    crumbs: List.filled(ground.cell_count, 0.0),
    paleness: List.filled(ground.cell_count, 1.0),
  }
}

// The reds of the row that runs through the crater, whose middle is at column 250.
fn reds(light: Light) -> List<u8> {
  row = Patch { left: 0, top: 500, right: 500, bottom: 501 }
  pixels(cratered(), plain_soil(), row, light).chunks(4).map(pixel => pixel[0])
}

test "a crater's wall is dark on the sun's side, and bright on the other" {
  row = reds(afternoon)
  expect row[100] == 84 + 82
  expect row[242] < 84 and row[260] > row[100]
}

test "a patch is lit just as it is in the whole yard, so repainting one leaves no seam" {
  (earth, soil) = (cratered(), Soil())
  whole = pixels(earth, soil, ground.whole_yard, afternoon)
  part = pixels(earth, soil, Patch { left: 248, top: 503, right: 270, bottom: 504 }, afternoon)
  expect part == whole[(503 * 500 + 248) * 4..(503 * 500 + 270) * 4]
}
