// A relative's question, in their own hand.
import ../art/people { Cameo }
import ../rules/family { FamilyQuestion }
import ../story/family_questions { asking }

pub view FamilyNote(question: FamilyQuestion, children: view()) {
  <div class="note {question.asker.name}">
    <Cameo relative={question.asker}/>
    <p class="hand">{asking(question)}" "<b>"— {question.asker.subject}"</b></p>
    children()
  </div>
}
