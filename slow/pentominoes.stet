// Lists the pentominoes' packings of 6 by 10, either way round. pentominoes.sh builds and runs
// this.
import ../test/support/tiles { all, check_packings, distinct, pentominoes, tray }

fn main() {
  for container in [tray(6, 10), tray(10, 6)] {
    check_packings("the pentominoes", 9356, 1m, () => all(container, pentominoes()))
    check_packings("the distinct pentominoes", 2339, 1m, () => distinct(container, pentominoes()))
  }
}
