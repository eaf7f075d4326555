// Assesses every species of an archive.
import parallel
import ./archive { Archive }
import ./assess { Assessor, Finding, Verdict }
import ./range { Population }
import ./records { Records }
import ./survey { Rules }

// Here a finding's `record` is an index into the archive's records.
pub type Audit {
  pub readonly archive: Archive,
  pub readonly ranges: List<Assessed>,   // one for each species
  pub readonly verdicts: List<Verdict>,  // one for each record
  pub readonly findings: List<Finding>,  // one for each questioned record, in order
}
  claim @verdicts.size == @archive.records.size

pub data Assessed { populations: List<Population>, findings: List<Finding> }

// `indexes` has where each of a species' records is in the archive.
data Sample { has_name: Bool = false, records: Records = Records {}, indexes: List<u32> = [] }

pub fn Audit.of(take archive: Archive, rules: Rules) -> Audit {
  var samples = List.filled(archive.species.all.size, Sample {})
  for index, record in archive.records {
    edit sample = samples[record.species]
    sample.has_name = archive.has_species(record)
    sample.records.push(record.place, record.position, record.collection)
    sample.indexes.push(u32(index))
  }

  ranges = parallel.map(samples.chunks(64).list(), species => assess_all(species, rules)).flatten()
  var verdicts = List.filled(archive.records.size, Verdict.within), findings = List<Finding>()
  for range in ranges {
    for finding in range.findings {
      verdicts[finding.record] = finding.verdict
      if finding.verdict.status is :questioned { findings.push(finding) }
    }
  }

  findings.sort_by_int(finding => finding.record)
  Audit { archive, ranges, verdicts, findings }
}

fn assess_all(species: [Sample], rules: Rules) -> List<Assessed> {
  var assessor = Assessor.new(rules)
  species.map(sample => {
    assessor.assess(sample.records, sample.has_name)
    Assessed {
      populations: assessor.surveyor.range.populations,
      findings: assessor.findings.map(finding => Finding {
        ..finding,
        record: sample.indexes[finding.record],
      }),
    }
  })
}
