// Arithmetic on vectors, written apart from the package's so that a slip there can't hide here.

import deadband { Vector }

pub fn distance(a: Vector, b: Vector) -> F64 { length(a.x - b.x, a.y - b.y, a.z - b.z) }

fn length(x: Int, y: Int, z: Int) -> F64 { F64(x * x + y * y + z * z).sqrt() }

pub fn work(force: Vector, motion: Vector) -> Int {
  force.x * motion.x + force.y * motion.y + force.z * motion.z
}

pub fn peak(v: Vector) -> Int { max(v.x.abs(), max(v.y.abs(), v.z.abs())) }

pub fn span(v: Vector) -> Int { v.x.abs() + v.y.abs() + v.z.abs() }

pub fn along(force: Vector, speed: Int) -> Vector {
  Vector { x: force.x.sign() * speed, y: force.y.sign() * speed, z: force.z.sign() * speed }
}

pub fn times(v: Vector, n: Int) -> Vector { Vector { x: v.x * n, y: v.y * n, z: v.z * n } }

// A force before any rounding.
pub data Ideal { x: F64, y: F64, z: F64 }

pub fn exact(v: Vector) -> Ideal { Ideal { x: F64(v.x), y: F64(v.y), z: F64(v.z) } }

pub fn Ideal.size(self) -> F64 { (@x * @x + @y * @y + @z * @z).sqrt() }

pub fn Ideal.times(self, k: F64) -> Ideal { Ideal { x: @x * k, y: @y * k, z: @z * k } }

pub fn Ideal.plus(self, other: Ideal) -> Ideal {
  Ideal { x: @x + other.x, y: @y + other.y, z: @z + other.z }
}

pub fn Ideal.minus(self, other: Ideal) -> Ideal { @plus(other.times(-1.0)) }

pub fn Ideal.shared_with(self, other: Ideal) -> Ideal {
  Ideal { x: weaker(@x, other.x), y: weaker(@y, other.y), z: weaker(@z, other.z) }
}

fn weaker(a: F64, b: F64) -> F64 {
  if a * b <= 0.0 { 0.0 } else if a.abs() < b.abs() { a } else { b }
}

pub fn Ideal.cut_to(self, limit: Int) -> Ideal {
  if @size() <= F64(limit) { self } else { @times(F64(limit) / @size()) }
}

// A command is cut to a length up to three times, each of which loses less than 2.75, and is
// divided once, which loses less than 1.75.
pub const rounding = 10.0
