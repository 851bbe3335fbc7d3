// The transform of one window, a number at a time, for claims to compare the vector code with.
part of spectrum

pub spec data Complex { re: F32, im: F32 }

spec fn sum_of(a: Complex, b: Complex) -> Complex { Complex { re: a.re + b.re, im: a.im + b.im } }

spec fn difference_of(a: Complex, b: Complex, angle: Int, is_turned: Bool) -> Complex {
  require 0 <= angle < 512

  (x, y) = (a.re - b.re, a.im - b.im)
  (cos, sin) = (cosines[angle], sines[angle])
  if is_turned {
    Complex { re: x * cos + y * sin, im: y * cos - x * sin }
  } else {
    Complex { re: x, im: y }
  }
}

// A point's value once the window has been split into transforms of `size` points. The last three
// stages leave out their turns by 0.
spec fn plain_point(window: [F32], size: Int, i: Int) -> Complex {
  opaque

  require window.size == 1024 and size >= 1
  decreases max(512 - size, 0)

  if i < 0 or i >= 512 { return Complex { re: 0.0, im: 0.0 } }
  if size >= 512 {
    return Complex { re: window[2 * i] * taper[2 * i], im: window[2 * i + 1] * taper[2 * i + 1] }
  }

  if i % (2 * size) < size {
    return sum_of(plain_point(window, 2 * size, i), plain_point(window, 2 * size, i + size))
  }

  (a, b) = (plain_point(window, 2 * size, i - size), plain_point(window, 2 * size, i))
  difference_of(a, b, i % size * (512 / size) % 512, size >= 8 or i % size > 0)
}
