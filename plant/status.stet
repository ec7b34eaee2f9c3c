// The library's picture of each machine, for operators to check against the floor.

import ./line { Line }
import ./orders { silo_order }
import ./packer { Packer }
import ./pasta { Product }
import ./silo { Silo }

// `rate` is the job's full rate, in pressed grams an hour.
pub data JobStatus { product: Product, rate: Int }

// `has_egg`, here and for the other machines, says that it has had egg since its last cleaning.
// `drying_time` is the current one, in seconds.
pub data LineStatus { is_working: Bool, has_egg: Bool, job: JobStatus?, drying_time: Int }

pub data SiloStatus {
  is_working: Bool,
  has_egg: Bool,
  // The last reading that was believed, plus what has come due since.
  level: Int,
  // The dry weight of the lots in the dryers that are to land here.
  incoming: Int,
  // None if it's empty with nothing on its way, or is to be emptied to scrap.
  product: Product?,
}

pub data PackerStatus { is_working: Bool, has_egg: Bool, speed: Int }

pub data Status {
  // The time of the last report or plan that was accepted.
  now: Int,
  // These have an entry for each machine, by its position in the setup.
  lines: List<LineStatus>,
  silos: List<SiloStatus>,
  packers: List<PackerStatus>,
}

pub fn line_status(line: Line) -> LineStatus {
  job = line.job.map(job => JobStatus { product: job.pasta.product, rate: job.rate })
  LineStatus {
    is_working: line.is_working,
    has_egg: line.has_egg,
    job,
    drying_time: line.drying_time,
  }
}

pub fn silo_status(silo: Silo) -> SiloStatus {
  has_product = not silo.is_vacant() and silo_order(silo) is not :empty_to_scrap
  SiloStatus {
    is_working: silo.is_working,
    has_egg: silo.has_egg,
    level: silo.level,
    incoming: silo.booked,
    product: if has_product { silo.pasta?.product } else { none },
  }
}

pub fn packer_status(packer: Packer) -> PackerStatus {
  PackerStatus { is_working: packer.is_working, has_egg: packer.has_egg, speed: packer.speed }
}
