// The sentence that says where the ship stops recovering.
import ../lab
import ../lesson/wording

// The chart's label ends with it too, for a screen reader.
pub live sentence = wording.outlook(lab.known_outlook, lab.stiffness, flooding: lab.flooding_angle)

pub view OutlookSentence() { <p id="outlook" role="status">{@sentence}</p> }
