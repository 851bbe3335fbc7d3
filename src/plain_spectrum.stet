// The transform of one window, a number at a time, for claims to compare the vector code with.
part of spectrum

pub spec data Complex { re: F32, im: F32 }

spec fn sum_of(a: Complex, b: Complex) -> Complex { Complex { re: a.re + b.re, im: a.im + b.im } }

spec fn difference_of(a: Complex, b: Complex, angle: Int, is_turned: Bool) -> Complex {
  require 0 <= angle < 512

  (x, y) = (a.re - b.re, a.im - b.im)
  (cos, sin) = (cosines[angle], sines[angle])
  if is_turned {
    Complex { re: x * cos + y * sin, im: y * cos - x * sin }
  } else {
    Complex { re: x, im: y }
  }
}

// A point's value once the window has been split into transforms of `size` points. The last three
// stages leave out their turns by 0.
spec fn plain_point(window: [F32], size: Int, i: Int) -> Complex {
  opaque

  require window.size == 1024 and size >= 1
  decreases max(512 - size, 0)

  if i < 0 or i >= 512 { return Complex { re: 0.0, im: 0.0 } }
  if size >= 512 {
    return Complex { re: window[2 * i] * taper[2 * i], im: window[2 * i + 1] * taper[2 * i + 1] }
  }

  if i % (2 * size) < size {
    return sum_of(plain_point(window, 2 * size, i), plain_point(window, 2 * size, i + size))
  }

  (a, b) = (plain_point(window, 2 * size, i - size), plain_point(window, 2 * size, i))
  difference_of(a, b, i % size * (512 / size) % 512, size >= 8 or i % size > 0)
}

// The lowest few bits of a number, in the opposite order
spec fn reversed_bits(number: Int, count: Int) -> Int {
  require 0 <= count <= 9
  claim 0 <= result < 1 << count

  if count == 0 {
    0
  } else {
    2 * reversed_bits(number, count - 1) + ((number >> (count - 1)) & 1)
  }
}

// A bin above 256 is worked out from the same numbers as its mirror image.
spec fn plain_bin(window: [F32], bin: Int) -> F32 {
  opaque

  require window.size == 1024

  if bin <= 0 or bin >= 512 { return 0.0 }
  number = min(bin, 512 - bin)
  at = plain_point(window, 1, reversed_bits(number, 9))
  mirror = plain_point(window, 1, reversed_bits(512 - number, 9))
  (even_re, even_im) = (at.re + mirror.re, at.im - mirror.im)
  (odd_re, odd_im) = (at.im + mirror.im, mirror.re - at.re)
  (cos, sin) = (cosines[number], sines[number])
  (x, y) = if bin <= 256 {
    (even_re + odd_re * cos + odd_im * sin, even_im + odd_im * cos - odd_re * sin)
  } else {
    (even_re - odd_re * cos - odd_im * sin, odd_im * cos - even_im - odd_re * sin)
  }

  0.25 * (x * x + y * y)
}

spec fn plain_bins(window: [F32], first: Int, count: Int) -> F32 {
  require window.size == 1024

  if count <= 0 {
    0.0
  } else {
    plain_bins(window, first, count - 1) + plain_bin(window, first + count - 1)
  }
}

// The energy in one band of a window
pub spec fn plain_band(window: [F32], band: Int) -> F32 {
  opaque

  require window.size == 1024 and 0 <= band < 33

  plain_bins(window, band_edges[band], band_edges[band + 1] - band_edges[band])
}
