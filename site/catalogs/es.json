{
  "deps/extra/data_table/data_table.Say.table_ascending: {column}, ascending": "{column}, ascendente",
  "deps/extra/data_table/data_table.Say.table_blank: (blank)": "(vacío)",
  "deps/extra/data_table/data_table.Say.table_clear_filters: Clear filters": "Quitar los filtros",
  "deps/extra/data_table/data_table.Say.table_clear_selection: Clear selection": "Quitar la selección",
  "deps/extra/data_table/data_table.Say.table_columns: Columns": "Columnas",
  "deps/extra/data_table/data_table.Say.table_descending: {column}, descending": "{column}, descendente",
  "deps/extra/data_table/data_table.Say.table_filter: Filter by {column}": "Filtrar por {column}",
  "deps/extra/data_table/data_table.Say.table_filter_in_use: Filter by {column} ({count, number})": "Filtrar por {column} ({count, number})",
  "deps/extra/data_table/data_table.Say.table_loading: Loading…": "Cargando…",
  "deps/extra/data_table/data_table.Say.table_no: No": "No",
  "deps/extra/data_table/data_table.Say.table_no_matches: No results": "Sin resultados",
  "deps/extra/data_table/data_table.Say.table_no_matches_hint: Try other words, or fewer filters.": "Pruebe con otras palabras o con menos filtros.",
  "deps/extra/data_table/data_table.Say.table_no_rows: Nothing here yet": "Todavía no hay nada",
  "deps/extra/data_table/data_table.Say.table_number: {n, number}": "{n, number}",
  "deps/extra/data_table/data_table.Say.table_page_size: Rows per page": "Filas por página",
  "deps/extra/data_table/data_table.Say.table_reset: Reset": "Restablecer",
  "deps/extra/data_table/data_table.Say.table_resize: Resize {column}": "Cambiar el ancho de {column}",
  "deps/extra/data_table/data_table.Say.table_search: Search": "Buscar",
  "deps/extra/data_table/data_table.Say.table_select_all: Select all {total, number}": "Seleccionar las {total, number}",
  "deps/extra/data_table/data_table.Say.table_select_page: Select all rows shown": "Seleccionar las filas visibles",
  "deps/extra/data_table/data_table.Say.table_select_row: Select {row}": "Seleccionar {row}",
  "deps/extra/data_table/data_table.Say.table_selected: {count, number} of {total, number} selected": "{count, number} de {total, number} seleccionadas",
  "deps/extra/data_table/data_table.Say.table_showing: {first, number}–{last, number} of {total, number}": "{first, number}–{last, number} de {total, number}",
  "deps/extra/data_table/data_table.Say.table_sort: Sort by": "Ordenar por",
  "deps/extra/data_table/data_table.Say.table_sort_rank: {column}, sort {rank, number}": "{column}, orden {rank, number}",
  "deps/extra/data_table/data_table.Say.table_unsorted: Default order": "Orden habitual",
  "deps/extra/data_table/data_table.Say.table_yes: Yes": "Sí",
  "document: Tomorrow's Paper Drills": "Las fichas de mañana",
  "site/src/app.Say.brand: Tomorrow's Paper Drills": "Las fichas de mañana",
  "site/src/app.Say.lookup: Find a slip": "Buscar ficha",
  "site/src/app.Say.map: Map": "Mapa",
  "site/src/app.Say.marking: Mark": "Corregir",
  "site/src/app.Say.not_saved: This browser couldn't save your last change. Download a backup from the Class screen before you close the page.": "Este navegador no pudo guardar su último cambio. Descargue una copia desde la pantalla Aula antes de cerrar la página.",
  "site/src/app.Say.printing: Print": "Imprimir",
  "site/src/app.Say.roster: Class": "Aula",
  "site/src/app.Say.unreadable: The class that's saved in this browser can't be read. Restore a backup from the Class screen, or start again.": "No se puede leer el aula guardada en este navegador. Restaure una copia desde la pantalla Aula o empiece de nuevo.",
  "site/src/parts/backup.Say.detail: It replaces the class that's in this browser, with all of its marks.": "Reemplaza el aula que hay en este navegador, con todas sus correcciones.",
  "site/src/parts/backup.Say.download: Download a backup": "Descargar una copia",
  "site/src/parts/backup.Say.not_a_backup: That file isn't a backup of a class, so nothing has changed.": "Ese archivo no es la copia de un aula, así que nada cambió.",
  "site/src/parts/backup.Say.question: Restore this class of {pupils, plural, one {# pupil} other {# pupils}}?": "¿Restaurar esta aula de {pupils, plural, one {# estudiante} other {# estudiantes}}?",
  "site/src/parts/backup.Say.restore: Restore a backup": "Restaurar una copia",
  "site/src/parts/backup.Say.restored: The class has been restored.": "Se restauró el aula.",
  "site/src/parts/backup.Say.yes: Restore": "Restaurar",
  "site/src/parts/example_notice.Say.clear: Clear it": "Borrarla",
  "site/src/parts/example_notice.Say.detail: Any pupils and marks that you've added to it go too.": "También se borran los estudiantes y las correcciones que le haya agregado.",
  "site/src/parts/example_notice.Say.leave: Start my own class": "Empezar con mi aula",
  "site/src/parts/example_notice.Say.notice: This is an example class, so try anything.": "Esta aula es de ejemplo: pruebe lo que quiera.",
  "site/src/parts/example_notice.Say.question: Clear the example class?": "¿Borrar el aula de ejemplo?",
  "site/src/parts/history_table.Say.code: Code": "Código",
  "site/src/parts/history_table.Say.day: Day": "Día",
  "site/src/parts/history_table.Say.empty: No slips have been printed for this pupil yet.": "Todavía no se le ha impreso ninguna ficha.",
  "site/src/parts/history_table.Say.label: Slips": "Fichas",
  "site/src/parts/history_table.Say.lesson: Lesson: {skill}": "Lección: {skill}",
  "site/src/parts/history_table.Say.missed: Missed": "Errores",
  "site/src/parts/history_table.Say.result: Result": "Resultado",
  "site/src/parts/history_table.Say.skill: Skill": "Destreza",
  "site/src/parts/history_table.Say.take_back: Take back": "Anular",
  "site/src/parts/history_table.Say.take_back_detail: The pupil's slips will count as if it hadn't been given.": "Sus fichas contarán como si no se hubiera dado.",
  "site/src/parts/history_table.Say.take_back_question: Take back this lesson on {skill}?": "¿Anular esta lección de {skill}?",
  "site/src/parts/history_table.Say.take_back_yes: Take it back": "Anularla",
  "site/src/parts/lesson_list.Say.heading: Lessons to give": "Lecciones por dar",
  "site/src/parts/lesson_list.Say.taught: Taught": "Lección dada",
  "site/src/parts/marking_row.Say.absent: Absent": "Ausente",
  "site/src/parts/marking_row.Say.clear: Clear the marks": "Borrar la corrección",
  "site/src/parts/marking_row.Say.no_such_question: That wasn't saved. This slip has questions 1 to {questions}, and no {number}.": "No se guardó. Esta ficha tiene preguntas de la 1 a la {questions}, y no hay {number}.",
  "site/src/parts/marking_row.Say.perfect: None missed": "Sin errores",
  "site/src/parts/marking_row.Say.tile: Missed question {number}": "Error en la pregunta {number}",
  "site/src/parts/marking_row.Say.unreadable: “{word}” wasn't saved. Type numbers such as 3 7 or 5-8, 0 for none, or a for absent.": "No se guardó «{word}». Escriba números como 3 7 o 5-8, 0 si no hubo errores, o a si estuvo ausente.",
  "site/src/parts/plan_table.Say.all: Tick all": "Marcar a todos",
  "site/src/parts/plan_table.Say.choose: Print a slip for {name}": "Imprimir una ficha para {name}",
  "site/src/parts/plan_table.Say.helper: Helper": "Ayudante",
  "site/src/parts/plan_table.Say.hint: Untick anyone who'll be away.": "Desmarque a quienes no vendrán.",
  "site/src/parts/plan_table.Say.label: Who gets which slip": "Qué ficha recibe cada estudiante",
  "site/src/parts/plan_table.Say.left_out: No slip": "Sin ficha",
  "site/src/parts/plan_table.Say.marked: Already marked": "Ya corregida",
  "site/src/parts/plan_table.Say.nobody: Untick all": "Desmarcar a todos",
  "site/src/parts/plan_table.Say.outdated: Printed before their latest move": "Impresa antes de su último cambio de destreza",
  "site/src/parts/plan_table.Say.pupil: Pupil": "Estudiante",
  "site/src/parts/plan_table.Say.reprint_hint: Tick just the slips that you need to print now.": "Marque solo las fichas que necesita imprimir ahora.",
  "site/src/parts/plan_table.Say.slip: Slip": "Ficha",
  "site/src/parts/pupil_form.Say.age: Age this year": "Edad este año",
  "site/src/parts/pupil_form.Say.bad_age: The age has to be a whole number from {least} to {most}.": "La edad debe ser un número entero de {least} a {most}.",
  "site/src/parts/pupil_form.Say.long_name: A name has to fit on a slip, so keep it to {most} letters.": "El nombre debe caber en una ficha: use como máximo {most} letras.",
  "site/src/parts/pupil_form.Say.name: Name": "Nombre",
  "site/src/parts/pupil_form.Say.no_name: Type the pupil's name.": "Escriba el nombre.",
  "site/src/parts/pupil_form.Say.skill: Working on": "Está practicando",
  "site/src/parts/pupil_form.Say.taken_name: There's already a pupil called {name}. Add an initial to tell their slips apart.": "Ya hay alguien que se llama {name}. Agregue una inicial para distinguir sus fichas.",
  "site/src/parts/question.Say.dots: {count, plural, one {# dot} other {# dots}}": "{count, plural, one {# punto} other {# puntos}}",
  "site/src/parts/question.Say.of: of": "de",
  "site/src/parts/reason_label.Say.nearly_there: One good slip to go": "Le falta una buena ficha",
  "site/src/parts/reason_label.Say.reviewing: Reviewing": "Repasando",
  "site/src/parts/reason_label.Say.starting: New skill": "Destreza nueva",
  "site/src/parts/reason_label.Say.stepped_back: Stepped back from {from}": "Retrocedió desde {from}",
  "site/src/parts/reason_label.Say.struggling: Finding it hard": "Le está costando",
  "site/src/parts/reason_label.Say.stuck: Needs time with you": "Necesita un rato con usted",
  "site/src/parts/reason_label.Say.trying_again: Trying again": "Lo intenta de nuevo",
  "site/src/parts/result.Say.mastered: Mastered": "Domina",
  "site/src/parts/result.Say.score: {right} of {questions} right": "{right} de {questions} bien",
  "site/src/parts/result.Say.steps_back: Steps back to {to}": "Retrocede a {to}",
  "site/src/parts/result.Say.unmarked: Not marked": "Sin corregir",
  "site/src/parts/result.Say.waits: Waits for a lesson": "Espera una lección",
  "site/src/parts/skill_dialog.Say.builds_on: Builds on": "Se apoya en",
  "site/src/parts/skill_dialog.Say.close: Close": "Cerrar",
  "site/src/parts/skill_dialog.Say.mastered: Mastered on paper": "Demostrado en papel",
  "site/src/parts/skill_dialog.Say.nobody: Nobody": "Nadie",
  "site/src/parts/skill_dialog.Say.sample: A sample slip": "Ficha de muestra",
  "site/src/parts/skill_dialog.Say.working: Working on it": "La practican",
  "site/src/parts/skill_map.Say.assumed: Placed beyond it": "Empezó más adelante",
  "site/src/parts/skill_map.Say.label: Map of skills": "Mapa de destrezas",
  "site/src/parts/skill_map.Say.mastered: Mastered on paper": "Demostrado en papel",
  "site/src/parts/skill_map.Say.more: +{count}": "+{count}",
  "site/src/parts/skill_map.Say.to_learn: Still to learn": "Por aprender",
  "site/src/parts/skill_map.Say.waits: Waits for a lesson": "Espera una lección",
  "site/src/parts/slip.Say.ask: Stuck? Ask {helper}.": "¿Dudas? Pregúntale a {helper}.",
  "site/src/parts/slip.Say.helped: {name} (helper: {helper})": "{name} (ayuda: {helper})",
  "site/src/parts/slip.Say.helps: You can help {names}.": "Puedes ayudar a {names}.",
  "site/src/parts/slip.Say.key: Answer key": "Clave de respuestas",
  "site/src/parts/slip.Say.lesson: Needs a lesson: {skill}": "Necesita una lección: {skill}",
  "site/src/parts/slip_title.Say.check: Helper check: {skill}": "Prueba de ayudante: {skill}",
  "site/src/parts/titles.Title.add_decimals: Adding decimals": "Sumas con decimales",
  "site/src/parts/titles.Title.add_fractions: Adding fractions": "Sumas de fracciones",
  "site/src/parts/titles.Title.add_to_1000: Adding to 1000": "Sumas hasta 1000",
  "site/src/parts/titles.Title.add_to_100: Adding to 100": "Sumas hasta 100",
  "site/src/parts/titles.Title.add_to_10: Adding to 10": "Sumas hasta 10",
  "site/src/parts/titles.Title.add_to_20: Adding past 10": "Sumas hasta 20",
  "site/src/parts/titles.Title.borrowing: Borrowing": "Restas prestando",
  "site/src/parts/titles.Title.carrying: Carrying": "Sumas llevando",
  "site/src/parts/titles.Title.counting: Counting to 10": "Contar hasta 10",
  "site/src/parts/titles.Title.division_facts: Division facts": "Divisiones exactas",
  "site/src/parts/titles.Title.easy_tables: Tables of 2, 5 and 10": "Tablas del 2, 5 y 10",
  "site/src/parts/titles.Title.fractions_of: Fractions of amounts": "Fracción de un número",
  "site/src/parts/titles.Title.hard_tables: Tables of 6 to 9": "Tablas del 6 al 9",
  "site/src/parts/titles.Title.long_division: Long division": "Divisiones largas",
  "site/src/parts/titles.Title.long_multiplying: Long multiplication": "Multiplicar por dos cifras",
  "site/src/parts/titles.Title.middle_tables: Tables of 3 and 4": "Tablas del 3 y 4",
  "site/src/parts/titles.Title.missing_numbers: Missing numbers": "El número que falta",
  "site/src/parts/titles.Title.remainders: Remainders": "Divisiones con residuo",
  "site/src/parts/titles.Title.short_multiplying: Short multiplication": "Multiplicar por una cifra",
  "site/src/parts/titles.Title.subtract_decimals: Subtracting decimals": "Restas con decimales",
  "site/src/parts/titles.Title.subtract_to_1000: Subtracting to 1000": "Restas hasta 1000",
  "site/src/parts/titles.Title.subtract_to_100: Subtracting to 100": "Restas hasta 100",
  "site/src/parts/titles.Title.subtract_to_10: Taking away to 10": "Restas hasta 10",
  "site/src/parts/titles.Title.subtract_to_20: Taking away past 10": "Restas hasta 20",
  "site/src/parts/unsaved_typing.Say.dismiss: Dismiss": "Cerrar",
  "site/src/parts/unsaved_typing.Say.slip: {name}, {day}": "{name}, {day}",
  "site/src/parts/unsaved_typing.Say.typed: “{text}”": "«{text}»",
  "site/src/parts/unsaved_typing.Say.warning: This typing wasn't saved, so these slips need marking again.": "No se guardó lo que escribió, así que hay que volver a corregir estas fichas.",
  "site/src/screens/class_map.Say.heading: The map of skills": "El mapa de destrezas",
  "site/src/screens/class_map.Say.intro: Pupils take the skills in the order of their numbers. Two good slips in a row move them on, and misses that persist send them back along an arrow. A red name is in difficulty.": "Las destrezas van en el orden de sus números. Con dos buenas fichas seguidas se avanza, y si los errores persisten se retrocede por una flecha. Un nombre en rojo tiene dificultades.",
  "site/src/screens/lookup.Say.heading: Find a slip by its code": "Buscar una ficha por su código",
  "site/src/screens/lookup.Say.hint: It's in the slip's top right corner, and looks like M66-GG3.": "Está en la esquina superior derecha de la ficha, y se parece a M66-GG3.",
  "site/src/screens/lookup.Say.intro: A code always gives the same questions and key, on any laptop.": "Un código da siempre las mismas preguntas y la misma clave, en cualquier laptop.",
  "site/src/screens/lookup.Say.no_owner: This slip isn't in this class's records.": "Esta ficha no está en los registros de esta aula.",
  "site/src/screens/lookup.Say.not_a_code: That isn't a slip's code. Check each of its six symbols. A code never has 0, O, 1, I or L.": "Ese no es el código de una ficha. Revise sus seis símbolos. Un código nunca lleva 0, O, 1, I ni L.",
  "site/src/screens/lookup.Say.owner: This was printed for {name}, for {day}.": "Se imprimió para {name}, para el {day}.",
  "site/src/screens/lookup.Say.print: Print this slip": "Imprimir esta ficha",
  "site/src/screens/marking.Say.heading: Tick the misses": "Marque los errores",
  "site/src/screens/marking.Say.hint: Click each question that was wrong. Or type the numbers, such as 3 7, and press Enter for the next child. 0 is none missed, and a is absent. A slip that you skip doesn't count.": "Haga clic en cada pregunta errada. O escriba los números, como 3 7, y pulse Enter para seguir. 0 es sin errores y a es ausente. Una ficha sin corregir no cuenta.",
  "site/src/screens/marking.Say.next: Go to the next slips": "Ir a las próximas fichas",
  "site/src/screens/marking.Say.nothing: There are no slips to mark yet. They appear here once they've been printed.": "Todavía no hay fichas por corregir. Aparecen aquí después de imprimirlas.",
  "site/src/screens/marking.Say.pile: {day}{unmarked, plural, =0 {} other { (# to mark)}}": "{day}{unmarked, plural, =0 {} other { (# por corregir)}}",
  "site/src/screens/marking.Say.progress: {done} of {slips, plural, one {# slip} other {# slips}} entered": "{done} de {slips, plural, one {# ficha registrada} other {# fichas registradas}}",
  "site/src/screens/printing.Say.checks: Helper checks": "Pruebas de ayudante",
  "site/src/screens/printing.Say.checks_hint: When a child is in difficulty and nobody older has mastered their skill, a helper check gives one older pupil a second slip on it. If that goes well, they can help next time. After a bad check, it takes two good ones in a row.": "Cuando alguien tiene dificultades y nadie mayor domina su destreza, un estudiante mayor recibe una segunda ficha sobre ella: la prueba de ayudante. Si le sale bien, podrá ayudar la próxima vez. Si le sale mal, necesitará dos buenas seguidas.",
  "site/src/screens/printing.Say.heading: Slips for {day}": "Fichas del {day}",
  "site/src/screens/printing.Say.keys: Answer keys": "Claves",
  "site/src/screens/printing.Say.letter: Letter": "Carta",
  "site/src/screens/printing.Say.mark: Mark now": "Corregir ahora",
  "site/src/screens/printing.Say.nobody: Tick the pupils to print slips for.": "Marque a quiénes imprimirles una ficha.",
  "site/src/screens/printing.Say.paper: Paper": "Papel",
  "site/src/screens/printing.Say.plan_again: Plan this day again": "Rehacer este día",
  "site/src/screens/printing.Say.plan_again_detail: Do this only if they haven't been handed out. You can then print slips for where each pupil stands now. Marks that you've entered are kept.": "Hágalo solo si aún no las repartió. Luego podrá imprimir fichas según el avance actual de cada estudiante. Lo ya corregido se conserva.",
  "site/src/screens/printing.Say.plan_again_hint: If the paper didn't come out, or a helper will be away, plan this day again.": "Si el papel no salió, o si va a faltar un ayudante, rehaga este día.",
  "site/src/screens/printing.Say.plan_again_question: Forget this day's unmarked slips?": "¿Descartar las fichas sin corregir de este día?",
  "site/src/screens/printing.Say.plan_again_yes: Forget them": "Descartarlas",
  "site/src/screens/printing.Say.print: {sheets, plural, =0 {Print} one {Print # sheet} other {Print # sheets}}": "{sheets, plural, =0 {Imprimir} one {Imprimir # hoja} other {Imprimir # hojas}}",
  "site/src/screens/printing.Say.printed: {slips, plural, one {# slip has} other {# slips have}} been printed for this day. Printing again gives the same questions.": "{slips, plural, one {Ya se imprimió # ficha} other {Ya se imprimieron # fichas}} para este día. Al reimprimir salen las mismas preguntas.",
  "site/src/screens/printing.Say.scale: Print at 100% scale. Cut along the dashes, and keep the keys, which have a solid edge.": "Imprima a escala 100 %. Recorte por las líneas punteadas y quédese con las claves, que tienen borde continuo.",
  "site/src/screens/printing.Say.sheets: Sheets": "Hojas",
  "site/src/screens/printing.Say.summary: {slips, plural, one {# slip} other {# slips}} on {sheets, plural, one {# sheet} other {# sheets}} of paper": "{slips, plural, one {# ficha} other {# fichas}} en {sheets, plural, one {# hoja} other {# hojas}} de papel",
  "site/src/screens/printing.Say.unmarked: {slips, plural, one {# slip from {day} isn't} other {# slips from {day} aren't}} marked yet. That counts against nobody.": "{slips, plural, one {Falta corregir # ficha} other {Falta corregir # fichas}} del {day}. Eso no perjudica a nadie.",
  "site/src/screens/pupil_page.Say.back: See the class": "Ver el aula",
  "site/src/screens/pupil_page.Say.cancel: Cancel": "Cancelar",
  "site/src/screens/pupil_page.Say.change: Change or move": "Editar o mover",
  "site/src/screens/pupil_page.Say.gone: This pupil isn't in the class.": "Este estudiante no está en el aula.",
  "site/src/screens/pupil_page.Say.remove: Remove": "Retirar",
  "site/src/screens/pupil_page.Say.remove_detail: Their slips and marks go too. To skip a day, untick them on the Print screen instead.": "También se borran sus fichas y correcciones. Si solo faltará un día, desmarque su nombre en la pantalla Imprimir.",
  "site/src/screens/pupil_page.Say.remove_question: Remove {name} from the class?": "¿Retirar a {name} del aula?",
  "site/src/screens/pupil_page.Say.save: Save": "Guardar",
  "site/src/screens/pupil_page.Say.summary: Age {age}. Next slip: {skill}.": "{age} años. Próxima ficha: {skill}.",
  "site/src/screens/roster.Say.add: Add pupil": "Agregar",
  "site/src/screens/roster.Say.add_heading: Add a pupil": "Agregar estudiante",
  "site/src/screens/roster.Say.add_hint: A rough guess at the skill will do. The slips find each child's level from there.": "Basta con una destreza aproximada. Desde ahí, las fichas encuentran el nivel de cada niño.",
  "site/src/screens/roster.Say.age: Age": "Edad",
  "site/src/screens/roster.Say.count: {pupils, plural, =0 {No pupils yet} one {# pupil} other {# pupils}}": "{pupils, plural, =0 {Todavía no hay estudiantes} one {# estudiante} other {# estudiantes}}",
  "site/src/screens/roster.Say.heading: The class": "El aula",
  "site/src/screens/roster.Say.mastered: Mastered": "Domina",
  "site/src/screens/roster.Say.print: Go to their slips": "Ir a sus fichas",
  "site/src/screens/roster.Say.progress: How it's going": "Cómo le va",
  "site/src/screens/roster.Say.skill: Working on": "Está practicando",
  "site/src/screens/welcome.Say.example: Try an example class": "Probar un aula de ejemplo",
  "site/src/screens/welcome.Say.heading: One laptop. A different slip for every child.": "Una laptop. Una ficha distinta para cada niño.",
  "site/src/screens/welcome.Say.intro: Arithmetic practice for a school where all ages share one room. The children only ever need a pencil.": "Práctica de aritmética para la escuela donde todas las edades comparten un aula. Los niños solo necesitan un lápiz.",
  "site/src/screens/welcome.Say.mark: Tick the misses": "Marque los errores",
  "site/src/screens/welcome.Say.mark_detail: Enter only the numbers that were wrong. An absence or an unmarked slip never counts against anyone.": "Anote solo los números errados. Una ausencia o una ficha sin corregir nunca perjudica a nadie.",
  "site/src/screens/welcome.Say.move: Tomorrow adapts": "Mañana se adapta",
  "site/src/screens/welcome.Say.move_detail: Children move on, or step back to what they need. An older pupil who has mastered the skill is named to help.": "Los niños avanzan, o retroceden a lo que necesitan. Se propone como ayudante a alguien mayor que domina la destreza.",
  "site/src/screens/welcome.Say.print: Print and cut": "Imprima y recorte",
  "site/src/screens/welcome.Say.print_detail: Each child gets a slip at their own level. The slips and their keys are packed onto a few sheets.": "Cada niño recibe una ficha de su nivel. Las fichas y sus claves se acomodan en pocas hojas.",
  "site/src/screens/welcome.Say.private: Your class stays in this browser. There's no account, and nothing is sent anywhere.": "Su aula se queda en este navegador. No hay cuentas y nada se envía a ningún lado.",
  "site/src/screens/welcome.Say.start: Add my pupils": "Agregar a mis estudiantes",
  "text: (what you haven't saved will be lost)": "(se perderá lo que no haya guardado)",
  "text: A change wasn't kept, because its item has been closed, replaced or removed.": "No se guardó un cambio, porque su elemento se cerró, se reemplazó o se quitó.",
  "text: Cancel": "Cancelar",
  "text: Dismiss": "Cerrar",
  "text: Enter the year in full.": "Escriba el año completo.",
  "text: Notifications": "Avisos",
  "text: OK": "Aceptar",
  "text: Part of it may have been done, so please check.": "Puede que se haya hecho una parte. Por favor, compruébelo.",
  "text: Reload": "Recargar",
  "text: Something went wrong.": "Algo salió mal.",
  "text: This browser is too old for this page, so parts of it may not work.": "Este navegador es muy antiguo para esta página, así que algunas partes podrían fallar.",
  "text: This isn't valid.": "Esto no es válido.",
  "text: This may or may not have been saved. Please check.": "No se sabe si esto se guardó. Por favor, compruébelo.",
  "text: This page changed before you could answer “{text}”": "La página cambió antes de que pudiera responder «{text}»",
  "text: This page did not load fully.": "La página no terminó de cargar.",
  "text: This page has changed, and your text may not have been saved. You had typed: “{text}”": "La página cambió y puede que su texto no se haya guardado. Había escrito: «{text}»",
  "text: Your changes couldn't be saved on this device.": "No se pudieron guardar sus cambios en este equipo."
}
