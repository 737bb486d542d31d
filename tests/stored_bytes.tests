// Stored bytes keep their meaning, so no change may alter the figures here. Damaged ones are
// refused.

import crc
import luster { Direction, Material, Rgb, Row, Sampler, decode, decode_faded, encode }
import random
import /coder/container
import ./helpers { any_direction, rough_bytes }

// A checksum of the bits of many lookups, batches, rays and densities.
fn fingerprint(material: Material) -> u32 {
  var rng = random.new(1), bytes = List<u8>(), batch = List<Rgb>.filled(2000, [0.0; 3])
  lights = List.filled_by(batch.size, _ => any_direction(edit rng))
  views = List.filled_by(batch.size, _ => any_direction(edit rng))
  material.reflectances(lights, views, edit batch)
  prepared = Sampler(material)
  for i, view in views {
    for value in material.reflectance(lights[i], view) { bytes.put_le32(value.bits()) }
    for value in batch[i] { bytes.put_le32(value.bits()) }
    bytes.put_le64(prepared.density(lights[i], view).bits())
    ray = prepared.draw(view, [rng.float(), rng.float(), rng.float()]) else continue
    for part in [ray.light.x, ray.light.y, ray.light.z] { bytes.put_le32(part.bits()) }
    for weight in ray.weight { bytes.put_le64(weight.bits()) }
    bytes.put_le64(ray.density.bits())
  }

  crc.crc32(0, bytes)
}

test "a term that's written by hand" {
  // The gloss is 2 and the balance is 1/4, everywhere. Each color is half of the one before.
  gloss = concat([[132, 0], [0; 40]])
  color = concat([[128, 255], [0; 24], [8; 24], [16; 24]])
  balance = concat([[120, 0], [0; 8]])
  up = Direction.from_degrees(0.0, 0.0)
  expect decode(container.wrap(gloss + color + balance)).reflectance(up, up) == [0.5, 0.25, 0.125]
}

test "stored bytes keep their lookups, rays and densities, with no fade or one from 90" {
  (count, expected) = each((1, u32(3_216_301_651)), (9, u32(634_871_870)))
  var rng = random.new(count)
  bytes = rough_bytes(edit rng, count)
  expect fingerprint(decode(bytes)) == expected
  expect fingerprint(decode_faded(bytes, 90.0)) == expected
}

test "stored bytes keep their faded lookups, rays and densities too" {
  var rng = random.new(9)
  expect fingerprint(decode_faded(rough_bytes(edit rng, 9), 60.0)) == 2_586_407_355
}

fn refusal_of(bytes: [u8]) -> Text {
  _ = decode(bytes) catch e { return "{e}" }
  panic("the bytes were decoded")
}

test "a refusal prints how the bytes are damaged" {
  up = Direction.from_degrees(0.0, 0.0)
  bytes = encode([Row { light: up, view: up, reflectance: [0.2; 3] }], 134).bytes
  var newer = copy bytes, flipped = copy bytes
  newer[3] = 2
  flipped[50] ^= 1
  expect refusal_of(bytes[1..]) == "the bytes aren't an encoded luster table"
  expect refusal_of(newer) == "the luster table has version 2, and not 1"
  expect refusal_of(bytes[..133]) == "the luster table is cut short, or has extra bytes"
  expect refusal_of(flipped) == "the luster table doesn't match its checksum"
}
