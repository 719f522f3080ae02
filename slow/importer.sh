#!/bin/sh
# Checks that a program which imports the package can rely on its claims. That program proves them
# again for its own types, without the saved proofs in proofs/found/. This takes a few minutes.
set -eu

package=$(cd "$(dirname "$0")/.." && pwd)
folder=$(mktemp -d)
trap 'rm -rf "$folder"' EXIT

stet new "$folder/kit" tool empty >/dev/null
cd "$folder/kit"
stet add "$package" blocks/orientations >/dev/null

cat >src/main.stet <<'END'
import blocks/orientations { Moves, Pose, Shape, Turn, cubes, squares }

fn is_same<T: Key + Copy + Owned + Ordered>(a: Shape<T, T>, b: Shape<T, T>, moves: Moves) -> Bool {
  claim result == a.can_become(b, moves)
  claim never panics

  proof a.canonical_forms_match(b, moves)
  a.canonical(moves) == b.canonical(moves)
}

fn counts<T: Key + Copy + Owned>(shape: Shape<T, T>, moves: Moves) -> (Int, Int) {
  claim result.0 * result.1 == moves.turns.size
  claim never panics

  proof shape.orientations_times_symmetries(moves)
  (shape.orientations(moves).size, shape.symmetries(moves).size)
}

fn ways<T: Key + Copy + Owned>(base: Shape<T, T>, piece: Shape<T, T>, moves: Moves) -> List<Pose> {
  claim if succeeds {
    every placed: Shape<T, T> { piece.times_listed(placed, result) <= 1 }
  }

  claim never panics

  base.placements(piece, moves, (ours, theirs) => ours.mark == theirs.mark)
}

fn solved<T: Key + Copy + Owned>(tray: Shape<T, T>, pieces: [Shape<T, T>]) -> List<List<Pose>> {
  claim succeeds and every poses in result { poses.size == pieces.size }
  claim never panics

  tray.distinct_packings(
    pieces,
    cubes,
    cubes,
    (ours, theirs) => ours.label == theirs.label,
    (ours, theirs) => ours.mark == theirs.mark,
  )
}

fn there_and_back<T: Key + Copy + Owned>(shape: Shape<T, T>, turn: Turn) -> Shape<T, T> {
  claim if succeeds { result == shape }
  claim never panics

  turned = shape.turned_in_place(turn)
  proof shape.inverse_undoes_in_place(turned, turn)
  turned.turned_in_place(turn.inverse())
}

fn turned_twice<T: Key + Copy + Owned>(shape: Shape<T, T>, turn: Turn) -> Shape<T, T> {
  claim if succeeds { shape.turned_in_place(turn.then(turn)) returns both and both == result }

  turned = shape.turned_in_place(turn)
  proof shape.turns_in_place_compose(turned, turn, turn)
  turned.turned_in_place(turn)
}

pub fn with_plain_tiles(a: Shape<(), ()>, b: Shape<(), ()>) -> (Bool, (Int, Int), List<Pose>) {
  (is_same(a, b, squares), counts(a, squares), ways(a, b, squares))
}

pub fn with_words(a: Shape<Text, Text>, b: Shape<Text, Text>) -> (Bool, (Int, Int), List<Pose>) {
  (is_same(a, b, cubes), counts(a, cubes), ways(a, b, cubes))
}

pub type Plug = stud | socket | axle(Int)

pub fn with_variants(a: Shape<Plug, Plug>, b: Shape<Plug, Plug>) -> ((Int, Int), List<Pose>) {
  (counts(a, cubes), ways(a, b, cubes))
}

pub fn pack_plain(tray: Shape<(), ()>, pieces: [Shape<(), ()>]) -> List<List<Pose>> {
  solved(tray, pieces)
}

pub fn pack_words(tray: Shape<Text, Text>, pieces: [Shape<Text, Text>]) -> List<List<Pose>> {
  solved(tray, pieces)
}

pub fn pack_variants(tray: Shape<Plug, Plug>, pieces: [Shape<Plug, Plug>]) -> List<List<Pose>> {
  solved(tray, pieces)
}

pub fn turn_plain(shape: Shape<(), ()>, turn: Turn) -> Shape<(), ()> {
  turned_twice(there_and_back(shape, turn), turn)
}

pub fn turn_words(shape: Shape<Text, Text>, turn: Turn) -> Shape<Text, Text> {
  turned_twice(there_and_back(shape, turn), turn)
}

pub fn turn_variants(shape: Shape<Plug, Plug>, turn: Turn) -> Shape<Plug, Plug> {
  turned_twice(there_and_back(shape, turn), turn)
}

fn main() {}
END

stet prove
