// A dyed thread. Once it's made, nothing can change it.
import json { Json }

// The tint is the paler color in which a motif is sketched.
pub table Dye | letter: Str | label: Str | color: Literal | tint: Literal {
  undyed      | "."         | "Undyed"   | "#efe4cb"      | "#cfc1a3"
  indigo      | "i"         | "Indigo"   | "#26407c"      | "#94a3c0"
  madder      | "m"         | "Madder"   | "#ad3528"      | "#d2917f"
  ochre       | "o"         | "Ochre"    | "#c4861a"      | "#e0b865"
  green       | "g"         | "Green"    | "#2f6f55"      | "#8fb097"
}

Dye is Json

pub data Band { dye: Dye, start: Int, length: Int }

// There's one dye for each unit of length, so a band can only be a whole number of units long.
pub type Thread { pub readonly units: List<Dye> }

pub fn Thread.new(take units: List<Dye>) -> Thread { Thread { units } }

pub fn Thread.length(self) -> Int { @units.size }

pub fn Band.end(self) -> Int { @start + @length }

// Groups a run of units into bands of one dye.
pub fn bands(units: [Dye]) -> List<Band> {
  claim result.sum(band => band.length) == units.size
  claim every band in result { is_band_of(units, band) }
  claim every i in 1..result.size {
    result[i].start == result[i - 1].start + result[i - 1].length
      and result[i].dye != result[i - 1].dye
  }

  var found = List<Band>(), start = 0
  for at, dye in units {
    invariant 0 <= start <= at and found.sum(band => band.length) == start
    invariant every inside in start..at { units.get(at) == units[inside] }
    invariant if found.last() is some(band) {
      band.start + band.length == start and units.get(start) != band.dye
    }

    if units.get(at + 1) == dye { continue }
    found.push(Band { dye, start, length: at + 1 - start })
    start = at + 1
  }

  found
}

spec fn is_band_of(units: [Dye], band: Band) -> Bool {
  0 <= band.start < band.start + band.length <= units.size
    and (every at in band.start..band.start + band.length { units[at] == band.dye })
}
