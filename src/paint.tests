import ./helpers { refusal, sketch_of }
import ./sketch

fn painted(rows: [Str], image: Str) -> List<Channels> {
  plan = layout.Layout.of(sketch.parse(sketch_of(rows)))
  values(picture.parse(image), plan.grid, plan.lamps())
}

const steps: [Str; 2] = ["  o", "Coo"]

test "only the colors that fall on a lamp are used" {
  expect painted(steps, each(" r\ngb", "wr\ngb")) == [[0, 255, 0], [0, 0, 255], [255, 0, 0]]
}

test "each kind of lamp has its own channel order" {
  expect painted(["Co*"], "color x 010203\npicture:\nxx") == [[1, 2, 3], [2, 1, 3]]
}

test "each of the six channel orders is read as it's spelled" {
  order = each("RGB", "RBG", "GRB", "GBR", "BRG", "BGR")
  plan = layout.Layout.of(sketch.parse("lamp o 1A {order}\ncontroller C\ndrawing:\nCo"))
  image = picture.parse("color x 524742\npicture:\nx")  // These are R, G and B in ASCII.
  expect values(image, plan.grid, plan.lamps())[0][..] == order.bytes
}

test "a picture of another size is refused" {
  (image, size) =
    each(("rrr\nrrr", "3 wide and 2 high"), ("rr", "2 wide and 1 high"), ("", "0 wide and 0 high"))
  expect refusal(() => painted(steps, image))
    == "the picture is {size}, but the lamps' grid is 2 wide and 2 high"
}

test "a lamp with no color is refused" {
  expect refusal(() => painted(steps, "r\ngb")) == "lamp C:2 has no color, at x 1, y 0"
}
