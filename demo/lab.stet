// A pretend lab: a player presses a handle into a springy wall, which is simulated at the far end
// of a slow link. The units are millinewtons, micrometers and milliseconds.

import deadband { Command, Message, Receiver, ReportMessage, Sender, Settings, Vector }
import math { tau }
import random

pub data Conditions {
  settings: Settings = Settings { force_limit: 8000, max_speed: 1000 },

  // The ticks that anything takes to cross the link, each way.
  delay: Size = 3,

  // The chance that a message is lost, each way.
  loss: F64 = 0.0,

  // In newtons per millimeter.
  stiffness: F64 = 0.5,

  // In newtons for each meter a second.
  damping: F64 = 6.0,

  // The share of its force that the wall shakes by, 40 times a second.
  buzz: F64 = 0.0,
}

fn Conditions.wall_force(self, position: Int, motion: Int, tick: Int) -> Int {
  if position >= 0 { return 0 }
  shake = @buzz * (tau * 40.0 * F64(tick) / 1000.0).sin()
  push = (-F64(position) * @stiffness - F64(motion) * @damping) * (1.0 + shake)
  max(push.round().to_int() else panic("the wall is finite"), 0)
}

// What happened on one tick.
pub data Sample { motion: Int, simulated: Int, command: Command, is_sent: Bool }

// The hand is a damped spring that pulls the handle toward where the player wants it.
const mass = 400.0
const hand_stiffness = 0.4
const hand_damping = 6.0

pub unique type Lab {
  pub sender: Sender,
  pub receiver: Receiver,
  pub is_link_up: Bool = true,
  conditions: Conditions,
  rng: random.Rng,
  report_rng: random.Rng,

  // The wall fills all that's below 0.
  position: F64 = 0.0,
  velocity: F64 = 0.0,
  last_reading: Int = 0,
  last_seen: Int = 0,
  uplink: Deque<(Int, ReportMessage?)>,
  downlink: Deque<Message?>,
}

pub fn Lab.new(conditions: Conditions) -> Lab {
  var uplink = Deque<(Int, ReportMessage?)>(), downlink = Deque<Message?>()
  for _ in 0..conditions.delay {
    uplink.push_back((0, none))
    downlink.push_back(none)
  }

  Lab {
    sender: Sender.new(conditions.settings),
    receiver: Receiver.new(conditions.settings),
    conditions,
    rng: random.new(1),
    report_rng: random.new(2),
    uplink,
    downlink,
  }
}

// Returns the aim of a player who presses `depth` into the wall and backs out, once a second.
pub fn pressing(tick: Int, depth: F64) -> F64 {
  5000.0 - (depth + 5000.0) * (1.0 - (tau * F64(tick) / 1000.0).cos()) / 2.0
}

pub fn Lab.step(edit self, aim: F64) -> Sample {
  reading = @position.round().to_int() else panic("the handle stays near the hand")
  motion = reading - @last_reading
  @last_reading = reading

  // The last tick's report goes up with this reading.
  is_report_lost = not @is_link_up or @report_rng.chance(@conditions.loss)
  @uplink.push_back((reading, if is_report_lost { none } else { @receiver.report() }))

  // The simulation's end.
  (seen, report) = @uplink.pop_front() else panic("one was just pushed")
  if report is some(arrived) { _ = @sender.receive(arrived) }
  seen_motion = seen - @last_seen
  simulated = @conditions.wall_force(seen, seen_motion, @sender.ticks)
  message = @sender.tick(Vector { x: simulated }, Vector { x: seen_motion }, seen < 0)
  @last_seen = seen

  is_lost = not @is_link_up or @rng.chance(@conditions.loss)
  @downlink.push_back(if is_lost { none } else { message })

  // The handle's end.
  if @downlink.pop_front() is some(some(arrived)) { _ = @receiver.receive(arrived) }
  command = @receiver.tick(Vector { x: motion })

  hand = hand_stiffness * (aim - @position) - hand_damping * @velocity
  @velocity += (hand + F64(command.force.x)) / mass
  @position += @velocity
  Sample { motion, simulated, command, is_sent: message is not none }
}
