// Every certificate of a run that there is to look at, whether it's signed or not.
import ./certificate { Certificate }
import ./notebook { Worksheet }
import ./register { Signed }

pub type Stage = draft | issued | voided

pub data Paper { certificate: Certificate, stage: Stage, signed: Signed? }

// A draft keeps its key when it's signed, so that it stays on show.
pub fn Paper.id(self) -> Text {
  if @stage == :voided and @signed is some(it) {
    "void {it.number}"
  } else {
    "sample {@certificate.sample_code}"
  }
}

pub fn number_text(number: Int) -> Text { "No. {number.zero_pad(4)}" }

// They're in the order of the samples, with the void ones last.
pub fn all(sheet: Worksheet) -> List<Paper> {
  var papers = List<Paper>()
  for signed in sheet.register.signed {
    stage = if sheet.register.is_in_force(signed, sheet.run) { Stage.issued } else { :voided }
    papers.push(Paper { certificate: signed.certificate, stage, signed })
  }

  for draft in certificate.all(sheet.run) {
    if sheet.register.signed_copy(draft) is none {
      papers.push(Paper { certificate: draft, stage: :draft, signed: none })
    }
  }

  papers.sort_by(paper => {
    position = sheet.run.samples.find_where(it => it.code == paper.certificate.sample_code)
    (paper.stage == :voided, position else sheet.run.samples.size)
  })

  papers
}
