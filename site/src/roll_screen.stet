// The volunteer's roll, household by household.
import ../../src/roll { Household }
import ./layout { Shell }

view RollScreen() at "/roll" in Shell {
  live households = await Server.roll.list()

  <title>"Roll"</title>
  <h1>"Roll"</h1>
  for household in @households { <HouseholdCard household={household}/> }
}

view HouseholdCard(household: Household) {
  <article class="card">
    <h2>{household.heading}</h2>
    <ul class="list">
      for resident in household.residents key resident.person.id {
        <li>{resident.person.name.full()}</li>
      }
    </ul>
  </article>
}
