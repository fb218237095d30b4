// How an answer is shown.
import icons { Icon }
import ../../share/schedule { Answer }

pub table label(answer: Answer) -> Str {
  :yes          => "Yes"
  :if_necessary => "If necessary"
  :no           => "No"
}

pub view AnswerIcon(answer: Answer) {
  match answer {
    :yes => <Icon name={icons.check}/>
    :if_necessary => <Icon name={icons.circle_dashed}/>
    :no => <Icon name={icons.x}/>
  }
}
