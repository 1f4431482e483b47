// Everyday English words, for when a text has too few wrong choices of its own.
import ./words { Word }

// None is the start of another, which is how everyday.tests knows that they can't run out.
const listed = """
  BABY BANK BATH BELL BIRD BLUE BOAT BONE BOOK CAKE CITY COAT COLD COOK DARK DESK DISH DOOR DUCK
  FARM FISH FOOD GATE GIFT GIRL GLAD HAIR HILL HOME HOPE IDEA JUMP KEEP KNEE LAKE LAMP LATE LEAF
  LONG MEAL MILK MOON NEST NOSE PARK PULL ROAD ROOF ROPE SALT SHIP SHOE SING SLOW SNOW SOAP SOFT
  SONG SOUP SWIM TALL TREE WALK WARM WEEK WIFE WOOD YEAR ABOUT AFTER ANGRY APPLE BEACH BLACK BREAD
  BRING BROWN CARRY CHAIR CHILD CLEAN CLOCK CLOUD DANCE DREAM DRESS DRINK EARLY EARTH EMPTY FIELD
  FLOOR FRESH FRUIT GLASS GRASS GREEN HAPPY HEART HEAVY HORSE HOUSE LAUGH LEARN LIGHT LUNCH MONEY
  MONTH MOUSE MUSIC NEVER NIGHT OFTEN PAPER PARTY PIANO PLANT QUIET RIVER ROUND SHEEP SHIRT SLEEP
  SMALL SMILE SPOON STONE STORY SUGAR TABLE TEACH THINK TODAY TRAIN UNCLE VOICE WATCH WATER WHITE
  WOMAN WORLD WRITE YOUNG ACROSS ALWAYS ANIMAL ANSWER AUTUMN BASKET BEFORE BEHIND BETTER BOTTLE
  BRANCH BRIDGE BRIGHT BUTTER BUTTON CANDLE CARPET CASTLE CHEESE CIRCLE COFFEE CORNER COUSIN DINNER
  DOCTOR ENOUGH FAMILY FATHER FINGER FLOWER FOLLOW FOREST FRIEND GARDEN GENTLE HUNGRY ISLAND JACKET
  KETTLE LADDER LETTER LISTEN LITTLE MARKET MIDDLE MINUTE MOTHER NUMBER OFFICE ORANGE PENCIL PEOPLE
  PILLOW POCKET RABBIT SCHOOL SILVER SIMPLE SISTER SPRING STREET STRONG SUMMER TICKET TRAVEL VALLEY
  WINDOW WINTER YELLOW AGAINST ALREADY ANOTHER BECAUSE BEDROOM BELIEVE BETWEEN BICYCLE BLANKET
  BROTHER CEILING CENTURY CHICKEN CHIMNEY CLOTHES COUNTRY CURTAIN EVENING EXAMPLE EXPLAIN FEATHER
  HOLIDAY HUSBAND JOURNEY KITCHEN LIBRARY MACHINE MORNING NOTHING OUTSIDE PERHAPS PICTURE PRESENT
  PROBLEM PROMISE QUICKLY SEVERAL STATION STRANGE STUDENT THUNDER TONIGHT VILLAGE WEATHER WELCOME
  WHISPER WITHOUT ALTHOUGH ANYTHING BIRTHDAY BUILDING BUSINESS CALENDAR COMPLETE CONTINUE CUPBOARD
  DAUGHTER DECISION DISTANCE ELEPHANT ENVELOPE EXERCISE FAVORITE FESTIVAL HOSPITAL LANGUAGE MEDICINE
  MIDNIGHT MOUNTAIN ORDINARY PAINTING PLEASANT POSSIBLE QUESTION REMEMBER SANDWICH SENTENCE SHOULDER
  SIDEWALK SOMEBODY SUDDENLY SUNSHINE SURPRISE THOUSAND TOGETHER TOMORROW UMBRELLA UPSTAIRS VACATION
  ADVENTURE ATTENTION BEAUTIFUL BEGINNING BREAKFAST CAREFULLY CELEBRATE CERTAINLY CHOCOLATE
  DANGEROUS DELICIOUS DIFFERENT DIFFICULT DIRECTION EDUCATION EVERYBODY EXCELLENT EXPENSIVE
  FURNITURE IMPORTANT KNOWLEDGE NECESSARY NEWSPAPER PASSENGER PRESIDENT SOMETIMES TELEPHONE
  VEGETABLE WONDERFUL YESTERDAY ALTOGETHER COLLECTION DICTIONARY DIFFERENCE ESPECIALLY EVERYTHING
  EVERYWHERE EXPERIENCE GOVERNMENT IMPOSSIBLE INSTRUMENT INVITATION PARTICULAR PLAYGROUND POPULATION
  RESTAURANT STRAWBERRY SUCCESSFUL TELEVISION THEMSELVES UNDERSTAND UNIVERSITY ADVERTISING
  ANNIVERSARY APPOINTMENT COMFORTABLE COMPETITION DESCRIPTION ELECTRICITY GRANDFATHER GRANDMOTHER
  IMAGINATION IMMEDIATELY INDEPENDENT INFORMATION INTERESTING OPPORTUNITY TEMPERATURE CHAMPIONSHIP
  CONSTRUCTION CONVERSATION DISAPPOINTED HEADQUARTERS INTRODUCTION NEIGHBORHOOD OCCASIONALLY
  ORGANIZATION REFRIGERATOR RELATIONSHIP COMMUNICATION ENTERTAINMENT INTERNATIONAL UNFORTUNATELY
  RESPONSIBILITY TRANSPORTATION CONGRATULATIONS
  """

pub const everyday_words: List<Word> = listed.words().list().map(word => word.char_list())
