// Runs the macros on an intercom's panel keys. Pressing a key starts its macro, whose steps route,
// duck and mute audio in a crosspoint matrix. Releasing the key cancels the steps that haven't
// fired, and takes down whatever no other key still holds. An urgent interrupt can take over an
// earpiece, and a busy lamp shows whoever it cuts out.

pub module

part ending, lamps, layout, matrix, panels, run, scheduler

import runs
import tasks { Notify }
import ./board { Board, Cue }
import ./calls { Answer }
import ./device { Device }
import ./firing { Batches, Firing }
import ./terms
import ./watched { WatchedBoard }

pub type PanelKey = terms.PanelKey
pub type Crosspoint = terms.Crosspoint
pub type Decibels = terms.Decibels
pub type Priority = terms.Priority
pub type Level = terms.Level
pub type Lamp = terms.Lamp
pub type Action = terms.Action
