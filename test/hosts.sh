#!/bin/sh
# Builds the library for C, and runs the C programs against it. It runs in the package's folder.
set -eu

stet build --lib c birdid.stet -o dist/c

# Usage: compile PROGRAM SOURCE...
compile() {
  program=$1
  shift
  cc -O2 -Wall -Wextra -Werror -iquote dist/c -iquote hosts/c "$@" dist/c/birdid_rt.c \
    dist/c/libbirdid.a -pthread -lm -o "dist/$program"
}

# Usage: readme_block LANGUAGE NUMBER. Prints one of README.md's fenced blocks.
readme_block() {
  awk -v fence='```'"$1" -v wanted="$2" '/^```/ { is_wanted = $0 == fence && ++seen == wanted; next } is_wanted' README.md
}

readme_block c 1 > dist/example.c
compile example dist/example.c
dist/example > dist/transcript
readme_block text 1 | diff - dist/transcript

readme_block c 2 > dist/c/preview_sample.h
readme_block c 3 > dist/c/guard_sample.h
compile tests hosts/c/tests/*.c
dist/tests

compile interview hosts/c/interview.c

# Usage: expect_ending "SEASON [LIMIT]" LAST_LINE TYPED_LINE...
expect_ending() {
  arguments=$1 wanted=$2
  shift 2
  printf '%s\n' "$@" | dist/interview $arguments > dist/transcript
  if [ "$(tail -n 1 dist/transcript)" != "$wanted" ]; then
    cat dist/transcript
    echo "Expected: $wanted"
    exit 1
  fi
}

expect_ending summer "Record: Soot Crow" black black trees
expect_ending summer "Record: Soot Crow" red "undo 1" "undo 1" nonsense ranking black black trees
expect_ending winter "Record: Harbor Gull" larger black white gray pink dark-tipped pink
expect_ending winter "Record: Frost Gull" larger white white pink plain white
expect_ending summer "Record: some kind of warbler" - sparrow reeds "brown?" - - - reeds
expect_ending summer "Please send a photograph: it may be a Crimson Finch, which is rare now." \
  red sparrow trees brown gray red
expect_ending summer "Please send a photograph: it matches nothing in the table." \
  yellow pigeon yellow pigeon red red
expect_ending summer "Please send a photograph: there's too little to go on." white stop

# A line may end in CR LF.
expect_ending summer "Record: Soot Crow" "$(printf 'black\r')" black trees

# Half of a command isn't obeyed.
expect_ending summer "Record: Soot Crow" black black "undo 1 2" trees

# Usage: expect_refused FORMAT. The line that it prints has to do just what an empty line does.
expect_refused() {
  printf 'black\n\nranking\n' | dist/interview summer > dist/wanted
  printf "black\n$1\nranking\n" | dist/interview summer | diff dist/wanted -
}

# Only a whole line counts, whatever is before or after the part that makes sense.
for line in black "black?" "black or red" "not red?" - stop ranking "undo 1"; do
  for extra in x " 2" '\000x' '\rx'; do expect_refused "$line$extra"; done
  for width in 1 98 99 100 198 5000; do expect_refused "%0${width}d$line"; done
done

# A volunteer who remembers a Harbor Gull roughly has three answers put to them again.
expect_ending winter "Record: Harbor Gull" "not sparrow" "gray or brown" "pink or red" "yellow or pink" \
  - - - "yellow or pink" "pink or red" "gray or brown"
cat > dist/wanted <<END
You said yellow or pink. Just to be sure:
8. What color was its bill?
You said pink or red. Just to be sure:
9. What color were its legs?
You said gray or brown. Just to be sure:
10. What color was its back?
Record: Harbor Gull
END
sed -n '/^You said/,$p' dist/transcript | sed 's/ (.*//' | diff dist/wanted -

# Usage: expect_line WANTED_LINE TYPED_LINE...
expect_line() {
  wanted=$1
  shift
  printf '%s\n' "$@" | dist/interview winter > dist/transcript
  grep -qxF "$wanted" dist/transcript || { cat dist/transcript; echo "Expected: $wanted"; exit 1; }
}

expect_line "You said not red or black. Just to be sure:" larger gray "not red or black" - gray
expect_line "You said pink or yellow or red, which is surprising." larger "pink or yellow or red"
expect_line "You said red, which is surprising." larger "not gray or brown or black or white or pink or yellow"
for back in "gray or brown" "not black or white or pink or yellow or red"; do
  expect_line "  30.5%  Harbor Gull" - "$back" ranking
  expect_line "  28.8%  Harbor Gull" - "$back?" ranking
done

# A list that's refused, or isn't whole, brings the help and the same question again.
dist/interview winter < /dev/null | sed '$d' > dist/opening
grep -q "gray or brown, not red, not red or black" dist/opening
cat dist/opening dist/opening > dist/wanted
for line in "pigeon or pigeon" "sparrow or pigeon or larger" not "pigeon or" "not " "pigeon or " \
  "not pigeon or pigeon?" "not larger or sparrow or pigeon" "pigeon? or larger" "pigeon or not larger" \
  "not not pigeon" "pigeon or red" "not -"; do
  echo "$line" | dist/interview winter | sed '$d' | diff dist/wanted -
done

# Prints the number of each question in the last transcript, on one line.
question_numbers() { sed -n 's/^\([0-9]*\)\. .*/\1/p' dist/transcript | paste -sd ' ' -; }

# Only the answers that are taken and kept count toward a limit.
for limit in 3 000000003; do
  expect_ending "winter $limit" "Record: some kind of large gull" \
    larger purple gray ranking "undo 2" gray pink
  [ "$(question_numbers)" = "1 2 2 3 3 3 4" ]
done

for arguments in winter "winter 0" "winter 999999999"; do
  expect_ending "$arguments" "Record: Harbor Gull" larger gray pink dark-tipped pink
done

# The limit is in decimal, even after a 0, and a surprising answer is put again past it.
expect_ending "winter 09" "Record: Harbor Gull" "not sparrow" "gray or brown" "pink or red" \
  "yellow or pink" - - - "yellow or pink" "pink or red"
[ "$(question_numbers)" = "1 2 3 4 5 6 7 8 9" ]
expect_ending "winter 3" "Record: some kind of gull" larger black white gray
[ "$(question_numbers)" = "1 2 3 4" ]

# A limit can end an interview before the questions that would mark out a rarity.
expect_ending "winter 3" "Record: Hedge Finch" sparrow "brown?" brown
expect_ending winter "Record: Reed Chatter" sparrow "brown?" brown reeds brown gray plain
[ "$(question_numbers)" = "1 2 3 4 5 6 7" ]

# Usage: expect_usage ARGUMENT...
expect_usage() {
  status=0
  dist/interview "$@" < /dev/null > dist/transcript 2> dist/errors || status=$?
  [ "$status $(cat dist/errors)" = "2 usage: interview summer|winter [QUESTION_LIMIT]" ]
  [ ! -s dist/transcript ]
}

for limit in -1 ten 3x +3 1234567890 0000000003 "" " 3" "3 "; do expect_usage winter "$limit"; done
expect_usage winter 3 4
expect_usage spring 3
expect_usage 3
expect_usage

# A failed read isn't a volunteer who has left, and a verdict that wasn't written isn't a success.
status=0
dist/interview summer < . > dist/transcript 2> dist/errors || status=$?
[ "$status $(cat dist/errors)" = "1 The answers couldn't be read." ]
[ "$(grep -c -e Record -e photograph dist/transcript)" = 0 ]

status=0
echo stop | dist/interview summer >&- 2> dist/errors || status=$?
[ "$status $(cat dist/errors)" = "1 The interview couldn't be written." ]

# A country's birds, and then about as many species as the world has.
compile scale hosts/c/scale.c
dist/scale 600 40 500
dist/scale 11000 100 20
