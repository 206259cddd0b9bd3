// A made-up interview, which shows newcomers what the findings look like. It's never saved.
import ../../share/kinds { Kind, Labels }
import ../../share/pairs { AnswerText, Pair, QuestionText }
import ../../share/words
import ../../share/exchanges { Exchange }

pub fn exchanges() -> List<Exchange> {
  [
    said(
      :open,
      "Tell me about the kitchen you grew up in.",
      "It was the only warm room in the apartment, so everything happened there. My grandmother had a board that she laid across the bathtub for rolling noodles, and on Thursdays the carp lived underneath it. We did our homework at one end of the table while she chopped at the other, and she corrected our English, which she didn't speak. [laughs]",
    ),
    said(
      :follow_up,
      "What became of the carp?",
      "You can guess, on Friday. We gave every one of them the same name, Zalmen, so that we wouldn't have to admit that it was a different fish. My father thought this was very Talmudic.",
    ),
    said(:yes_or_no, "האָט איר גערעדט ייִדיש אין דער היים?", "יאָ, מיט דער באָבען."),
    said(
      :yes_or_no,
      "Did your parents speak it too?",
      "Only when they didn't want us to understand.",
    ),
    said(:leading, "That must have made you feel left out?", "I suppose so."),
    said(:yes_or_no, "Did you go to a Yiddish school?", "No. [pause]"),
    said(
      :open,
      "ווי האָט אויסגעזען אַ פֿרײַטיק אין דער היים?",
      "פֿרײַטיק איז די באָבע אויפֿגעשטאַנען פֿאַר טאָג. זי האָט געבאַקן חלה, און דאָס גאַנצע הויז האָט געשמעקט. מיר קינדער האָבן געפּוצט די לײַכטער, און דער טאַטע איז געקומען פֿרי פֿון דער אַרבעט. ער האָט תּמיד געבראַכט עפּעס זיס.",
    ),
    said(
      :follow_up,
      "What did he bring?",
      "Halvah, mostly, cut from a block as big as a suitcase and wrapped in the Forverts. You could read the headlines backwards on it. I learned my first letters that way, and for years I thought that was how Yiddish was supposed to look. When I finally took a class, the teacher asked who had taught me, and I said, the halvah man on Bathgate Avenue.",
    ),
    said(:leading, "Those were happy times, weren't they?", "Yes, mostly they were."),
    said(
      :open,
      "What do you cook that she used to make?",
      "The noodles, once a year, badly. I never got a recipe, because when I asked how much flour, she said as much as it takes.",
    ),
  ]
}

fn said(kind: Kind, question: QuestionText, answer: AnswerText) -> Exchange {
  Exchange {
    id: question,
    words: words.count(answer),
    pair: Pair { question, answer },
    labels: Labels { classmate: kind },
    lost_instructor_label: false,
  }
}
