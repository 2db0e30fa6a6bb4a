// Generated tallies. A generated Timber's defects mostly miss the log, so these are fitted to it.
import ./logs { Angle, Bearing, Defect, Diameter, Shape, Timber }
import ./samples { named }
import ./tally { CrewEntry, Entry }

// With only three loads, a load's rows are often apart.
pub type Truck = red | green | blue
pub type UsualLength = Int where 1 <= it <= 1300
pub type UsualDiameter = Int where 1 <= it <= 900
pub type Tenths = Int where 0 <= it <= 10  // of a log's length, or of its wider end

pub type FlawShape = core(Tenths) | wedge(Bearing, Angle) | shell(Tenths)
pub data Flaw { ends: (Tenths, Tenths), shape: FlawShape }

// A log as a tally would have it: of a usual size, with any number of defects. They're placed by
// tenths, so that they often meet. For logs of any size, scaling.tests has ModelLog, whose defects
// are few enough for an exact model.
pub data Felled {
  truck: Truck,
  length: UsualLength,
  butt: UsualDiameter,
  top: UsualDiameter,
  flaws: List<Flaw>,
}

pub type Harvest = List<Felled> where it.size <= 20

fn Felled.diameter_for(self, tenths: Tenths) -> Diameter { max(max(@butt, @top) * tenths / 10, 1) }

fn Felled.defect_for(self, flaw: Flaw) -> Defect {
  from = (@length - 1) * min(flaw.ends.0, flaw.ends.1) / 10
  to = (@length - 1) * max(flaw.ends.0, flaw.ends.1) / 10 + 1
  shape: Shape = match flaw.shape {
    :core(tenths) => :core(@diameter_for(tenths))
    :shell(tenths) => :shell(@diameter_for(tenths))
    :wedge(_, 360) => :wedge(0, 360)  // A tally has only one way to write a full circle.
    :wedge(start, width) => :wedge(start, width)
  }

  Defect { from, to, shape }
}

pub fn Felled.timber(self) -> Timber {
  Timber { length: @length, butt: @butt, top: @top, defects: @flaws.map(flaw => @defect_for(flaw)) }
}

// Each load numbers its logs from 1, so loads share tags.
pub fn entries_of(harvest: [Felled]) -> List<Entry> {
  var entries = List<Entry>()
  for at, log in harvest {
    number = harvest[..at].count(earlier => earlier.truck == log.truck) + 1
    entries.push(Entry {
      load: named(log.truck.name),
      tag: named("{number}"),
      timber: log.timber(),
    })
  }

  entries
}

pub type Crew = west | east | north
pub type CrewHarvest = List<(Crew, Felled)> where it.size <= 30

// Two unrelated ends would nearly always be held for their taper, so most logs get closer ones.
pub fn crew_entries_of(harvest: [(Crew, Felled)]) -> List<CrewEntry> {
  felled = harvest.map(((_, log)) => {
    if log.top % 4 == 0 { log } else { Felled { ..log, top: min(log.butt + log.top % 40, 900) } }
  })

  entries = entries_of(felled)
  List.filled_by(entries.size, at => CrewEntry {
    crew: named(harvest[at].0.name),
    entry: entries[at],
  })
}

pub fn defect_text(defect: Defect) -> Text {
  place = "{defect.from}-{defect.to}cm"
  match defect.shape {
    :core(diameter) => "core {place} {diameter}mm"
    :wedge(_, 360) => "wedge {place} 0-360deg"
    :wedge(start, width) => "wedge {place} {start}-{(start + width) % 360}deg"
    :shell(diameter) => "shell {place} {diameter}mm"
  }
}

pub fn csv_of(entries: [Entry]) -> Text {
  var text = "load,log,length_cm,butt_mm,top_mm,defects\n"
  for entry in entries {
    timber = entry.timber
    defects = timber.defects.map(defect => defect_text(defect)).join("; ")
    text.add("{entry.load},{entry.tag},{timber.length},{timber.butt},{timber.top},{defects}\n")
  }

  text
}
