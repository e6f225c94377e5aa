// The tabs below the map.
import widgets/tabs
import ./proposal_sheet { ProposalSheet }
import ./saving_list { SavingList }
import ./shortlist_table { ShortlistTable }
import ./work_list { WorkList }

table Topic | label: Str {
  proposal  | "Proposal"
  savings   | "Ways to save"
  work_list | "Work list"
  shortlist | "Shortlist"
}

var topic = Topic.proposal

pub fn show_proposal() { @topic = :proposal }

pub view Details() {
  <div class="details">
    <tabs.Tabs
      id="details"
      aria-label="Details"
      items={Topic.all}
      selected={@topic}
      on.select={@topic = value}
    >
      view label(tab) { {tab.label} }
    </tabs.Tabs>
    <tabs.Panel id="details">
      match @topic {
        :proposal => <ProposalSheet/>
        :savings => <SavingList/>
        :work_list => <WorkList/>
        :shortlist => <ShortlistTable/>
      }
    </tabs.Panel>
  </div>
}
