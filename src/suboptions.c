// The C side of suboptions.stet.
#define _XOPEN_SOURCE 700
#include <stdlib.h>
#include <string.h>
#include "stet.h"

static const char blanks[] = " \t";

// getsubopt would take blanks after a key for a part of it, so this moves the key up over them.
// Returns where the suboption now starts.
static char *close_up_key(char *suboption) {
  size_t end = strcspn(suboption, ",="), size = end;
  while (size > 0 && strchr(blanks, suboption[size - 1])) size--;
  return memmove(suboption + end - size, suboption, size);
}

static StetOutcome suboptions_split(Text line, TextList keys, StetOutcome ok(SuboptionList result)) {
  // getsubopt wants a null pointer after the last key, which the zeroed memory provides.
  char **tokens = stet_allocate((keys.size + 1) * sizeof *tokens);
  for (size_t i = 0; i < keys.size; i++) tokens[i] = (char *)keys.data[i].data;

  // It also overwrites each comma with a zero byte, so it gets a copy of the line.
  char *rest = memcpy(stet_allocate(line.size + 1), line.data, line.size);

  SuboptionList suboptions = {0};
  while (*(rest += strspn(rest, blanks)) != '\0') {
    rest = close_up_key(rest);
    char *start = rest, *value = NULL;
    int index = getsubopt(&rest, tokens, &value);
    if (index < 0) return fail_with_UnknownKey((UnknownKey){.suboption = stet_string(start)});

    Suboption suboption = {.key = keys.data[index]};
    if (value) suboption.value = (TextOrNone){.is_some = true, .value = stet_string(value)};
    stet_push(&suboptions, suboption);
  }

  return ok(suboptions);
}
