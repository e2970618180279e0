// The night's log, and the lessons and the plan that it holds for tonight.
import widgets/tabs
import ../player
import ../rules/events
import ../rules/lessons { Lesson }
import ../selection
import ./event_list { EventList }
import ./layout { Landmark }
import ./plan_sheet { PlanSheet }

type Leaf = log | lessons | plan

pub view Notebook() {
  var leaf = Leaf.log
  live learned = lessons.so_far(player.snapshot)

  <section id={Landmark.notebook.id()} class="panel notebook">
    <tabs.Tabs
      id="leaves"
      aria-label="Notebook"
      items={Leaf.all}
      selected={@leaf}
      on.select={@leaf = value}
    >
      view label(item) {
        match item {
          :log => "Radio and log"
          :lessons => "For tonight ({@learned.size})"
          :plan => "Plan"
        }
      }
    </tabs.Tabs>
    <tabs.Panel key={@leaf} id="leaves" class="scrolls">
      match @leaf {
        :log => <EventList events={events.so_far(player.snapshot).reversed()}/>
        :lessons => <Lessons learned={@learned}/>
        :plan => <PlanSheet/>
      }
    </tabs.Panel>
  </section>
}

view Lessons(learned: [Lesson]) {
  if learned.is_empty() { <p class="nothing-yet">"Nothing has gone wrong yet."</p> }
  for lesson in learned key (lesson.block, lesson.advice) {
    <button class="plain lesson" on.click={selection.select_block(lesson.block)}>
      <b>{lesson.block.title}</b>
      <small>{lesson.cost}</small>
      <span>{lesson.advice}</span>
    </button>
  }
}
