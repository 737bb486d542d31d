// Measures a made-up pearl, encodes it, and draws pearls.ppm. The top row is the pearl itself, and
// the bottom row is looked up in the encoded bytes. Then it draws the decoded pearl under a window,
// in window.ppm. On the left the rays are drawn by the cosine, and on the right by the shine.

import io
import luster { Material, Sampler }
import random
import ./pearl
import ./render
import ./sky { Aim }

const budget = 1024
const tile = 240  // Pixels across one pearl's square.
const lamp_turns = [15.0, 50.0, 85.0, 120.0]
const rays_per_pixel = 16

fn main() {
  rows = pearl.measure(45, 0.01)
  encoding = luster.encode(rows, budget)
  Console.print("{rows.size.with_commas()} rows became {encoding.bytes.size} bytes")
  Console.print("terms  error")
  for count, error in encoding.errors { Console.print("{count}" + error.to_fixed(4).pad_start(11)) }

  material = luster.decode(encoding.bytes)
  io.save("pearls.ppm", picture(material))
  io.save("window.ppm", window_picture(Sampler(material)))
  Console.print("wrote pearls.ppm and window.ppm")
}

fn picture(material: Material) -> List<u8> {
  var bytes = copy "P6 {lamp_turns.size * tile} {2 * tile} 255\n".bytes
  for row in 0..2 * tile {
    for turn in lamp_turns {
      for column in 0..tile {
        bytes.extend(render.pixel(across(column), -across(row % tile), turn, (light, view) => {
          if row < tile {
            pearl.reflectance(light, view)
          } else {
            material.reflectance(light, view)
          }
        }))
      }
    }
  }

  bytes
}

fn window_picture(sampler: Sampler) -> List<u8> {
  var bytes = copy "P6 {Aim.all.size * tile} {tile} 255\n".bytes, rng = random.new(1)
  for row in 0..tile {
    for aim in Aim.all {
      for column in 0..tile {
        (x, y) = (across(column), -across(row))
        bytes.extend(sky.pixel(x, y, sampler, aim, rays_per_pixel, edit rng))
      }
    }
  }

  bytes
}

// Runs from -1.1 to 1.1 over a tile, which leaves a margin around the pearl.
fn across(pixel: Int) -> F32 { 2.2 * (F32(pixel) + 0.5) / F32(tile) - 1.1 }
