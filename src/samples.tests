// Values that several modules' tests share.
import ./handbook { Handbook }
import ./logs { Defect, Timber }
import ./names { Name }
import ./rates { Grade, Rates }
import ./tally { Entry }

pub fn named(typed: Str) -> Name { Name.read(typed) else panic("a test's names aren't blank") }

// For tests in which a log's names don't matter.
pub fn entry_for(take timber: Timber) -> Entry {
  Entry { load: named("A"), tag: named("1"), timber }
}

// Four meters after trim, at 30 cm, are 0.2827 cubic meters.
pub fn cylinder_with(take defects: List<Defect>) -> Timber {
  Timber { length: 410, butt: 300, top: 300, defects }
}

pub const handbook_json: Str = embed "../examples/handbook.json"

pub const book = Handbook {
  trim_cm: 10,
  length_step_cm: 10,
  max_section_cm: 300,
  diameter_step_mm: 2,
  diameter_rounding: :half_even,
  min_sound_percent: 50,
}

pub const rates_json: Str = embed "../examples/rates.json"

pub fn sample_rates() -> Rates {
  saw = Grade {
    name: named("Saw"),
    price: 18.50,
    min_diameter_mm: 250,
    min_length_cm: 400,
    min_sound_percent: 75,
  }

  pulp = Grade { name: named("Pulp"), price: 9.25, min_diameter_mm: 80 }
  Rates { max_taper_mm_per_m: 40, max_length_cm: 1500, grades: [saw, pulp] }
}

// A clean log, one whose defects overlap, one that the old routine wrongly culls, one that's too
// defective by either method, and an offcut. The loads are interleaved.
pub const tally_csv: Str = """
  load,log,length_cm,butt_mm,top_mm,defects
  North,1,410,205,195,
  South,1,410,300,300,wedge 0-400cm 0-120deg; wedge 0-400cm 30-150deg
  North,2,610,360,299,core 0-300cm 100mm; wedge 0-300cm 0-90deg
  South,2,410,300,300,core 0-410cm 240mm
  South,3,15,300,300,
  """
