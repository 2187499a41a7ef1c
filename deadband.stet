// Sends a force only when its change should be noticeable, and fills in the gaps at the other end
// without adding energy to the player's handle.

pub module

// A panic in the loop that drives the handle could leave its last force applied.
must not panic

import ./core/account
import ./core/meter
import ./core/receiver
import ./core/record
import ./core/report
import ./core/sender
import ./core/settings
import ./core/vector
import ./core/wire
import ./core/zone

pub type Vector = vector.Vector
pub type Component = vector.Component

pub type Settings = settings.Settings
pub type ForceSize = settings.ForceSize
pub type ForceChange = settings.ForceChange
pub type BlendTicks = settings.BlendTicks
pub type Speed = settings.Speed
pub type Timeout = settings.Timeout
pub type Energy = meter.Energy

pub type Sender = sender.Sender
pub type ReportReceipt = sender.ReportReceipt
pub type SessionOver = sender.SessionOver
pub type Zone = zone.Zone
pub type PerMille = zone.PerMille

pub type Message = wire.Message
pub const message_size = wire.message_size

pub type Report = report.Report
pub type Spent = report.Spent
pub type ReportMessage = report.ReportMessage
pub const report_size = report.report_size

pub type Receiver = receiver.Receiver
pub type Receipt = receiver.Receipt
pub type Command = receiver.Command
pub type Account = account.Account
pub type Limits = record.Limits
pub type Override = record.Override
