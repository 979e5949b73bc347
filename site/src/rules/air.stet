// The air under the ground, counted in whole units. The wind only asks for air to be moved, and
// this module decides what happens. No other module can write an Air's fields, so the rules here
// hold whatever the wind does.
import json { Json }
import ./grid { Cell, Layer }
import ./sealed
import ./terrain { Terrain }

// How many units a cell holds at the pressure of the open air.
pub const cellful = 100_000

// A request to move some air from one cell to the next.
pub data Gust { from: Cell, to: Cell, amount: Size }

// Some air, such as all that's in a room.
pub data Blend { fresh: Int = 0, stale: Int = 0 }

// It's rounded up, so that air that's past the limit never reads as being at it.
pub fn stale_percent(blend: Blend) -> Int {
  (blend.stale * 100).ceil_div(max(blend.fresh + blend.stale, 1))
}

// The sky is an endless supply of fresh air, so its cells aren't counted. The last four fields add
// up all that has ever come in, been used or gone out.
pub type Air {
  pub readonly fresh: Layer<Size>,
  pub readonly stale: Layer<Size>,
  pub readonly drawn_in: Size = 0,
  pub readonly spoiled: Size = 0,
  pub readonly fresh_let_out: Size = 0,
  pub readonly stale_let_out: Size = 0,
}
  // Every unit that came in is still fresh below, has been spoiled, or has gone out unused.
  claim @drawn_in == @fresh.sum() + @spoiled + @fresh_let_out
  // Every unit that was spoiled is still below, or has gone out.
  claim @spoiled == @stale.sum() + @stale_let_out

// A save is only read if it keeps those claims.
pub Air is Json

// Solid rock has no air in it, so a new hollow is empty until some flows in.
pub fn Air.new() -> Air {
  Air { fresh: List.filled(grid.cell_count, 0), stale: List.filled(grid.cell_count, 0) }
}

pub fn Air.amount(self, cell: Cell) -> Int { @fresh[cell] + @stale[cell] }

pub fn Air.within(self, cells: [Cell]) -> Blend {
  Blend { fresh: cells.sum(cell => @fresh[cell]), stale: cells.sum(cell => @stale[cell]) }
}

// A flame or a breath turns fresh air stale where it is, for as long as there's any.
pub fn Air.spoil(edit self, cell: Cell, wanted: Size) -> ignorable Size {
  claim result == min(wanted, old @fresh[cell])
  claim @fresh == (old @fresh).with_item_at(cell, old @fresh[cell] - result)
  claim @stale == (old @stale).with_item_at(cell, old @stale[cell] + result)
  claim @spoiled == old @spoiled + result

  used = min(wanted, @fresh[cell])
  @fresh[cell] -= used
  @stale[cell] += used
  @spoiled += used
  used
}

pub fn Air.blow(edit self, terrain: Terrain, gusts: [Gust]) {
  // No air enters or leaves rock or a closed door, and none is kept in the sky.
  claim every cell: Cell {
    if terrain.ground[cell] != :hollow {
      @fresh[cell] == (old @fresh)[cell] and @stale[cell] == (old @stale)[cell]
    }
  }

  // Nor does any get past them: a place of any shape that they shut off keeps just what it had.
  claim sealed.keep_their_air(terrain, old @fresh, @fresh)
  claim sealed.keep_their_air(terrain, old @stale, @stale)
  claim @spoiled == old @spoiled

  // All that's asked of the sky through an open side is drawn in, and nothing else is.
  claim @drawn_in - old @drawn_in
    == gusts.sum(
      gust => if terrain.ground[gust.from] == :sky and sealed.is_gap(terrain, gust.from, gust.to) {
        gust.amount
      } else {
        0
      }
    )

  for gust in gusts { @carry(terrain, gust) }
}

fn Air.carry(edit self, terrain: Terrain, gust: Gust) {
  // A gust does nothing unless it crosses one open side, even if both of its ends are open to the
  // sky by other ways. It never changes any cell but those two.
  claim sealed.is_gap(terrain, gust.from, gust.to) or identical(self, old self)
  claim every cell: Cell {
    if cell != gust.from and cell != gust.to {
      @fresh[cell] == (old @fresh)[cell] and @stale[cell] == (old @stale)[cell]
    }
  }

  // Air is only booked as let out if it went to the sky.
  claim terrain.ground[gust.to] == :sky
    or (@fresh_let_out == old @fresh_let_out and @stale_let_out == old @stale_let_out)

  // A cave gives up what's asked, if it has that much, and as stale as its own air to within a
  // unit.
  claim if terrain.ground[gust.from] == :hollow and sealed.is_gap(terrain, gust.from, gust.to) {
    (had_fresh, had_stale) = (old @fresh[gust.from], old @stale[gust.from])
    (gave_fresh, gave_stale) = (had_fresh - @fresh[gust.from], had_stale - @stale[gust.from])
    gave_fresh + gave_stale == min(gust.amount, had_fresh + had_stale)
      and (gave_stale * had_fresh - gave_fresh * had_stale).abs() <= had_fresh + had_stale
  }

  // Where the way is open, all that was asked for arrives, if there is that much.
  claim if terrain.ground[gust.to] == :hollow and terrain.joins(gust.from, gust.to) {
    @amount(gust.to) - old @amount(gust.to)
      == if terrain.ground[gust.from] == :sky {
        gust.amount
      } else {
        min(gust.amount, old @amount(gust.from))
      }
  }

  claim sealed.keep_their_air(terrain, old @fresh, @fresh)
  claim sealed.keep_their_air(terrain, old @stale, @stale)

  if not terrain.joins(gust.from, gust.to) { return }

  var (fresh, stale) = (gust.amount, 0)
  if terrain.ground[gust.from] == :sky {
    @drawn_in += fresh
  } else {
    (fresh, stale) = scoop(@fresh[gust.from], @stale[gust.from], gust.amount)
    @fresh[gust.from] -= fresh
    @stale[gust.from] -= stale
  }

  if terrain.ground[gust.to] == :sky {
    @fresh_let_out += fresh
    @stale_let_out += stale
  } else {
    @fresh[gust.to] += fresh
    @stale[gust.to] += stale
  }

  proof sealed.one_move(terrain, old @fresh, @fresh, gust.from, gust.to, fresh)
  proof sealed.one_move(terrain, old @stale, @stale, gust.from, gust.to, stale)
}

// How much fresh and stale air there is in an amount that's taken from a mixture of the two.
fn scoop(fresh: Size, stale: Size, amount: Size) -> (Size, Size) {
  claim result.0 <= fresh and result.1 <= stale
  claim result.0 + result.1 == min(amount, fresh + stale)

  // It's as stale as the mixture, to within a unit, so a draft can't pick out one kind of air.
  claim fresh + stale == 0 or (result.1 * fresh - result.0 * stale).abs() < fresh + stale

  if amount >= fresh + stale { return (fresh, stale) }
  stale_part = amount * stale / (fresh + stale)
  (amount - stale_part, stale_part)
}
