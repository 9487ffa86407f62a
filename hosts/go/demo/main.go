// Demo runs a small Rose Monday parade, in which a band is late, a float breaks down and a school
// never comes. The float later drops out on the route, and the marshals mend the gap that it leaves.
// It prints what goes over the radio.
package main

import (
	"fmt"
	"log"
	"strings"

	"marshal/parade"
)

var units = []struct {
	name string
	parade.Unit
}{
	{"Blue riders", parade.Unit{Kind: parade.Riders, Club: "Blue"}},
	{"Blue float", parade.Unit{Kind: parade.Float, Club: "Blue", Street: "Kartäuserwall"}},
	{"Red dancers", parade.Unit{Kind: parade.Walkers, Club: "Red"}},
	{"Red band", parade.Unit{Kind: parade.Band, Club: "Red"}},
	{"Bakers' float", parade.Unit{Kind: parade.Float, Street: "Severinswall"}},
	{"Brewers' dray", parade.Unit{Kind: parade.Carriage, Street: "Severinswall"}},
	{"School", parade.Unit{Kind: parade.Walkers}},
	{"Clowns", parade.Unit{Kind: parade.Walkers}},
	{"Prince's guard", parade.Unit{Kind: parade.Walkers, Club: "Prince"}},
	{"Prince's float", parade.Unit{Kind: parade.Float, Club: "Prince", Street: "Kartäuserwall"}},
}

const redBand, bakers, school, clowns parade.UnitID = 3, 4, 6, 7

type message struct {
	unit parade.UnitID
	news parade.News
	text string
}

// mishaps has what the radios report, by how many units are past the start.
var mishaps = map[int][]message{
	1: {{bakers, parade.BrokenDown, "has broken down"}},
	2: {{redBand, parade.Ready, "has turned up"}},
	4: {{bakers, parade.Ready, "is mended"}},
	7: {{school, parade.Withdrawn, "isn't coming"}},
	8: {{bakers, parade.DroppedOut, "has dropped out"}},
}

func main() {
	plan := parade.Plan{
		Streets:  []string{"Kartäuserwall", "Severinswall"},
		HorseGap: 1, MaxMoving: 2, StandBy: 2,
	}
	for _, unit := range units {
		plan.Units = append(plan.Units, unit.Unit)
	}
	p, err := parade.New(plan)
	check(err)
	defer p.Close()

	for id := range parade.UnitID(len(units)) {
		if id != redBand && id != school {
			check(p.Report(id, parade.Ready))
		}
	}
	advise(p)

	for {
		board, err := p.Board()
		check(err)
		if board.IsOver {
			fmt.Println("On the route:", names(board.Route))
			fmt.Println("Dropped out:", names(board.DroppedOut))
			fmt.Println("Marched:", names(board.Started))
			fmt.Println("Withdrawn:", names(board.Withdrawn))
			return
		}
		if len(board.Moving) == 0 {
			log.Fatalf("the parade is held up: %+v", board.Held)
		}

		hear(p, message{board.Moving[0], parade.PastStart, "is past the start"})
		for _, mishap := range mishaps[len(board.Started)+1] {
			hear(p, mishap)
		}
		mendGap(p)
	}
}

// mendGap is what these marshals do about a warning: they have the clowns go in between.
func mendGap(p *parade.Parade) {
	board, err := p.Board()
	check(err)
	if len(board.TooClose) == 0 {
		return
	}
	ahead := board.TooClose[0].Ahead
	fmt.Println(units[clowns].name, "is now behind", units[ahead].name)
	check(p.Rejoin(clowns, ahead))
	advise(p)
}

// hear is all that a service does with a radio message: it reports it, and asks for advice.
func hear(p *parade.Parade, m message) {
	fmt.Println(units[m.unit].name, m.text)
	check(p.Report(m.unit, m.news))
	advise(p)
}

func advise(p *parade.Parade) {
	advice, err := p.Advise()
	check(err)
	for _, id := range advice.Stop {
		fmt.Println("  > stop:", units[id].name)
	}
	for _, pair := range advice.TooClose {
		fmt.Println("  > too close:", units[pair.Ahead].name, "and", units[pair.Behind].name)
	}
	for _, id := range advice.Withdrawn {
		fmt.Println("  > no safe place, withdrawn:", units[id].name)
	}
	for _, call := range advice.MoveOff {
		order := "move off"
		if call.IsResumed {
			order = "carry on"
		}
		fmt.Printf("  > %s: %s\n", order, units[call.Unit].name)
	}
	if len(advice.MoveOff) > 0 && len(advice.StandBy) > 0 {
		fmt.Println("  > stand by:", names(advice.StandBy))
	}
}

func names(ids []parade.UnitID) string {
	var list []string
	for _, id := range ids {
		list = append(list, units[id].name)
	}
	return strings.Join(list, ", ")
}

func check(err error) {
	if err != nil {
		log.Fatal(err)
	}
}
