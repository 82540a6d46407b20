// A wording has the same letter and color wherever it's shown.
import ../rules/collation { Passage, letter }

const color_count = 6

pub fn color_of(wording: Size) -> Int { wording % color_count }

pub view Wording(wording: Size, form: Str) {
  <span class="wording ink-{color_of(wording)}">
    <b>{letter(wording)}</b>
    " "
    <span dir="auto">{form}</span>
  </span>
}

// What a lost or damaged book could have read. Wordings that tie are all shown.
pub view Inference(passage: Passage, wordings: [Size]) {
  <div class="inference" class.tied={wordings.size > 1}>
    if wordings.is_empty() { <small>"Nothing survives to go by"</small> }
    if wordings.size > 1 { <small>"Uncertain: equally good"</small> }
    for wording in wordings {
      <Wording wording={wording} form={passage.wordings[wording]}/>
    }
  </div>
}
