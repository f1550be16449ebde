// Every certificate of a run that there is to look at, whether it's signed or not.
import ./certificate { Certificate }
import ./notebook { Worksheet }
import ./register { Signed }

pub type Stage = draft | issued | voided

pub data Paper { certificate: Certificate, stage: Stage, signed: Signed? }

// A draft keeps its key when it's signed, so that it stays on show.
pub fn Paper.id(self) -> Text {
  if @stage == :voided and @signed is some(it) {
    "void {it.number}"
  } else {
    "sample {@certificate.sample_code}"
  }
}

pub fn number_text(number: Int) -> Text { "No. {number.zero_pad(4)}" }

// Only a signed certificate that's in force is shown as issued, and only an unsigned one as a
// draft.
spec fn is_true_to(paper: Paper, sheet: Worksheet) -> Bool {
  if paper.signed is some(signed) {
    sheet.register.signed.has(signed)
      and paper.certificate == signed.certificate
      and paper.stage
        == if sheet.register.is_in_force(signed, sheet.run) { Stage.issued } else { :voided }
  } else {
    paper.stage == :draft and register.gives(sheet.run, paper.certificate)
  }
}

spec fn is_on_offer(papers: [Paper], draft: Certificate) -> Bool {
  any paper in papers { paper.certificate == draft and paper.stage != :voided }
}

// They're in the order of the samples, with the void ones last.
pub fn all(sheet: Worksheet) -> List<Paper> {
  claim every paper in result { is_true_to(paper, sheet) }
  claim every signed in sheet.register.signed {
    any paper in result { paper.signed == signed }
  }

  claim every draft in certificate.all(sheet.run) { is_on_offer(result, draft) }

  var papers = List<Paper>()
  for signed in sheet.register.signed {
    stage = if sheet.register.is_in_force(signed, sheet.run) { Stage.issued } else { :voided }
    papers.push(Paper { certificate: signed.certificate, stage, signed })
  }

  drafts = certificate.all(sheet.run)
  for done, draft in drafts {
    // A draft is either added here, or was added above as the signed copy that's in force.
    invariant every it in drafts[..done] { is_on_offer(papers, it) }
    invariant every it in sheet.register.signed {
      if sheet.register.is_in_force(it, sheet.run) { is_on_offer(papers, it.certificate) }
    }

    if sheet.register.signed_copy(draft) is none {
      papers.push(Paper { certificate: draft, stage: :draft, signed: none })
    }
  }

  papers.sort_by(paper => {
    position = sheet.run.samples.find_where(it => it.code == paper.certificate.sample_code)
    (paper.stage == :voided, position else sheet.run.samples.size)
  })

  papers
}
