// Both ends of a session, on a link that delays nothing, and all that has passed between them.

import deadband {
  Command, Message, Receipt, Receiver, ReportMessage, Sender, Settings, Vector, Zone,
}
import ./vectors { work }

pub unique type Link {
  pub sender: Sender,
  pub receiver: Receiver,

  // What's sent while one of these is false is lost.
  pub carries_updates: Bool = true,
  pub carries_reports: Bool = false,

  // All that was sent, lost or not, by the tick of the end that sent it.
  pub readonly updates: Map<Int, Message> = Map(),
  pub readonly reports: Map<Int, ReportMessage> = Map(),
  pub readonly commands: List<Command> = [],

  // The commands' net work on the hand.
  pub readonly gained: Int = 0,
}

// No report reaches this link's sender.
pub fn Link.new(settings: Settings, zone: Zone = Zone {}) -> Link {
  Link { sender: Sender.new(settings, zone), receiver: Receiver.new(settings) }
}

pub fn Link.two_way(settings: Settings) -> Link {
  var link = Link.new(settings)
  link.carries_reports = true
  link
}

// Makes a tick at both ends. Any update arrives before the command, and any report after it.
pub fn Link.tick(
  edit self,
  force: Vector,
  motion: Vector = Vector {},
  is_in_contact: Bool = true,
) -> Command {
  @send(force, motion, is_in_contact)
  @move_handle(motion)
}

// Makes a tick for each force, with a handle that's still and in contact.
pub fn Link.play(edit self, forces: [Vector]) {
  for force in forces { _ = @tick(force) }
}

pub fn Link.hold(edit self, force: Vector, ticks: Size) { @play(List.filled(ticks, force)) }

// Makes a tick at the simulation alone, and expects any update that arrives to be accepted.
pub fn Link.send(edit self, force: Vector, motion: Vector = Vector {}, is_in_contact: Bool = true) {
  if @offer(force, motion, is_in_contact) is some(receipt) { expect receipt == :accepted }
}

// Makes a tick at the simulation alone, and returns the receipt of any update that arrives.
pub fn Link.offer(
  edit self,
  force: Vector,
  motion: Vector = Vector {},
  is_in_contact: Bool = true,
) -> Receipt? {
  tick = @sender.ticks
  update = try @sender.tick(force, motion, is_in_contact)
  expect update.size == 20
  @updates[tick] = update
  if @carries_updates { @receiver.receive(update) } else { none }
}

// Makes a tick at the handle alone, and expects any report that arrives to be accepted.
pub fn Link.move_handle(edit self, motion: Vector = Vector {}) -> Command {
  tick = @receiver.ticks
  @gained += work(@receiver.applied, motion)
  command = @receiver.tick(motion)
  @commands.push(command)
  if @receiver.report() is some(report) {
    expect report.size == 22
    @reports[tick] = report
    if @carries_reports { expect @sender.receive(report) == :accepted }
  }

  command
}
