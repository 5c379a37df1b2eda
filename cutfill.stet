// Plans the soil moves that grade a site, and balances them by mass.
//
// Make a `Grid` of each surface, compare the two with `Site.new`, and pass that to `Plan.new`. To
// raise or lower the grade until the site balances, get the site from `Regrade.new`.
pub module

import ./src/grid
import ./src/ledger
import ./src/plan
import ./src/regrade
import ./src/shift
import ./src/site
import ./src/soil

pub type Metres = grid.Metres
pub type Ordinal = grid.Ordinal
pub type Position = grid.Position
pub type Shape = grid.Shape
pub type Grid = grid.Grid
pub type GridError = grid.GridError

pub type Density = soil.Density
pub type Soil = soil.Soil
pub type Micrograms = soil.Micrograms
pub type Mass = soil.Mass
pub type Bank = soil.Bank
pub type Loose = soil.Loose
pub type Compacted = soil.Compacted
pub type Quantity = soil.Quantity

pub type CellSize = site.CellSize
pub type Missing = site.Missing
pub type Surface = site.Surface
pub type Site = site.Site
pub type SiteError = site.SiteError

pub type Limit = shift.Limit
pub type Step = shift.Step
pub type Limits = shift.Limits
pub type Regrade = regrade.Regrade
pub type MovableError = regrade.MovableError

pub type Place = ledger.Place
pub type Move = ledger.Move
pub type Plan = plan.Plan
pub type Balance = plan.Balance
