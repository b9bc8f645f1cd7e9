// What's picked out in the cutaway, and so what the panel beside it shows.
import ../../share/tower { Floor, Job, JobTitle, Shaft }

// A claim is for the viewer, unless it names someone else.
pub type Focus = overview | claiming(span: Span, person_id: Text?) | place(person_id: Text)

pub fn Focus.with_span(self, span: Span) -> Focus {
  :claiming(span, if self is :claiming(_, person_id) { person_id } else { none })
}

pub data Span { shaft: Shaft, lowest: Floor, highest: Floor } where lowest <= highest <= shaft.top

// The floors from one to the other, in either order, as far as the shaft has them.
pub fn Span.between(shaft: Shaft, one: Int, other: Int) -> Span {
  Span {
    shaft,
    lowest: min(one, other).clamp(0, shaft.top),
    highest: max(one, other).clamp(0, shaft.top),
  }
}

pub fn Span.of(job: Job) -> Span { Span.between(job.shaft, job.lowest, job.highest) }

pub fn Span.job(self, title: JobTitle) -> Job {
  Job { title, shaft: @shaft, lowest: @lowest, highest: @highest }
}

expect Span.between(:d, 12, -1) == Span { shaft: :d, lowest: 0, highest: 8 }
