// Turns what the walks found into questions for an engineer. None of them gives a verdict.
import ./findings
import ./precision { Precision }
import ./sketch { Sketch }
import ./walk { Walk }
import ./words

pub const caution = "These loads come from rough estimates and a simple rule. Nothing here says that anything is safe to keep, load or remove. Only an engineer who has seen the house can judge that."

pub const rounding_note = "The figures are rounded to the nearest 100 lb, except those under 100 lb, so they may not add up exactly."

// The most pressing come first.
pub table Topic | ask: Str {
  halted        | "What holds this up, or what would have to?"
  removal       | "What has to take its place, and how is the house propped during the work?"
  doubled_beams | "Is one of them meant to be a girder that carries the other?"
  longer_span   | "Can it reach that far, or does it need a new beam?"
  gain          | "Can they take the extra weight, and can the soil under them?"
  proposal      | "What size and material would be needed, and how would it be fastened?"
  girder        | "What size does each girder need to be, and how should it sit on its supports?"
  overlap       | "How would they really share it?"
  lifted        | "Does it need to be tied down there?"
  midspan       | "Can the member underneath take that much in one spot?"
  thrust        | "What keeps the rafters’ feet from spreading?"
  fastening     | "How is that joint made, and what can it hold?"
  overhang      | "Is the overhang too long, and what holds its other end down?"
  heaviest      | "What state are they in, and how big do the footings need to be on our soil?"
  continuous    | "If it’s all one piece, how much more do its middle supports really get?"
  unloaded      | "Could it be bracing the house, or carrying something that we haven’t drawn?"
  estimates     | "What weights should we be using, with snow, people and storage?"
  unseen        | "What else matters in this house that a cross section can’t show?"
}

pub data Question { key topic: Topic, findings: List<Text> }

pub fn to_ask(sketch: Sketch, today: Walk, planned: Walk, precision: Precision) -> List<Question> {
  if sketch.members.is_empty() { return [] }
  Topic.all
    .map(topic => Question {
      topic,
      findings: findings_on(topic, sketch, today, planned, precision),
    })
    .filter(question => not question.findings.is_empty())
}

fn findings_on(
  topic: Topic,
  sketch: Sketch,
  today: Walk,
  planned: Walk,
  precision: Precision,
) -> List<Text> {
  match topic {
    :halted => findings.halted(today, planned, precision)
    :removal => findings.removals(sketch, today, precision)
    :doubled_beams => findings.doubled_beams(planned.frame)
    :longer_span => findings.longer_spans(today, planned.frame, precision)
    :gain => findings.gains(sketch, today, planned, precision)
    :proposal => findings.proposals(sketch, planned, precision)
    :girder => findings.girders(planned, precision)
    :overlap => findings.overlaps(today, planned, precision)
    :lifted => findings.lifted(planned)
    :midspan => findings.midspan_loads(planned, precision)
    :thrust => findings.thrust(planned.frame)
    :fastening => findings.fastenings(planned, precision)
    :overhang => findings.overhangs(planned.frame)
    :heaviest => findings.heaviest(planned, precision)
    :continuous => findings.continuous(planned.frame)
    :unloaded => findings.unloaded(planned.frame)
    :estimates => findings.estimates(planned.frame, precision)
    :unseen => ["This leaves out wind, earthquakes, sagging, rot and the strength of every member."]
  }
}

// The questions as plain text, to paste into a message.
pub fn as_letter(sketch: Sketch, questions: [Question], precision: Precision) -> Text {
  var letter = "Questions for our engineer\n{words.heading(sketch)}\n\n"
  if precision == :rounded { letter.add("{rounding_note}\n\n") }
  for i, question in questions {
    letter.add("{i + 1}. {question.findings.join(" ")} {question.topic.ask}\n\n")
  }

  letter + caution
}
