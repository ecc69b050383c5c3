// A ball as it's marked in a scorebook.
import ../rules/balls { Ball }
import ../words

pub view BallMark(ball: Ball) {
  <span class="mark {kind(ball)}" role="img" aria-label={words.about_ball(ball)}>{sign(ball)}</span>
}

pub view BallToCome() {
  <span class="mark to-come" role="img" aria-label="Still to come"></span>
}

fn sign(ball: Ball) -> Text {
  match ball.outcome {
    :hit(0, _) => "•"
    :hit(_, _) => "{ball.runs()}"
    :wide(_, _) => "wd"
    :out(_) => "X"
    :free_miss => "★"
  }
}

fn kind(ball: Ball) -> Literal {
  match ball.outcome {
    :hit(4 | 6, _) => "boundary"
    :hit(_, _) => "hit"
    :wide(_, _) => "extra"
    :out(_) => "out"
    :free_miss => "free"
  }
}
